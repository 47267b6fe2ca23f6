# Follow-Ups That Fit

An outreach planner for one team. It tells each rep how many new prospects they can start today without burying themselves in follow-ups, and names the day that sets the limit.

A lead defines the follow-up patterns, gives each rep a daily limit, and sees how full everyone's days are. Reps queue prospects, start those who fit, tick off steps, record replies, book the callbacks that prospects ask for, and try again with those who never replied. Late steps, holidays and time off move the plan by themselves. NOTES.md has the rules, and the open questions.

## Starting it
It's written in Stet, and needs Node 22.15 or later.

    ADMIN_EMAIL=you@example.com ADMIN_PASSWORD=a-long-password stet run --watch

Open http://127.0.0.1:8081, sign in, and follow the three steps there. Give yourself a limit to try it as a rep. Others join with a mailed code, which `stet run` prints, or are invited, and see nothing of the team until they have a limit. Any admin can demote or disable another.

`stet prove` proves the claims, and `stet test --scripts` runs the tests, one of which needs Python 3. Run `stet accept` after changing a saved type.

## Pasting a list
With no heading, the columns are name, company, phone, email and notes. With one, there may be any number, in any order. These titles are known, whatever their case or the spaces around them:

| Detail | Titles |
|-|-|
| Name | Name, Full name, First name, Last name |
| Company | Company, Company name |
| Phone | Phone, Phone number |
| Email | Email, E-mail, Email address |
| Notes | Notes |

- The first row that isn't blank is a heading if it has a title for a name, or any two known titles.
- Where there's no Name or Full name column, the name is the first and last names, or whichever isn't blank.
- If two columns give the same detail, the left one is used. Each titled column that isn't used goes into the notes, after the row's own note, as a line like "Title: CFO". A blank cell adds no line.
- A list has up to 500 rows besides its heading, and one bad row refuses all of it. It's also refused if its heading has no title for a name, if a cell that isn't blank has no title above it, or if a row's notes come to over 2,000 characters.
- A row is skipped as a repeat if it has the same name, company, phone and email as an earlier row, or as someone who's already saved. The message gives the lines of the first ten that were skipped, and a row of several lines goes by its first.
- If two such rows differ in an extra column, such as "Surname", the list is refused, and the message names both lines and that column. Case and surrounding spaces make no difference there, but a blank cell differs from one that isn't.
- Extra columns don't tell a row apart from someone who's already saved. If John Smith was added as "John" with "Surname: Smith" in his notes, a later list's John Park of the same company is skipped, and the message gives his line.

## What's proved, and what's only tested
**Proved for every mutation** (a request that saves something), including any that's added later, and also checked before each save
- Nobody changes another rep's prospects, steps, callbacks, earlier tries or time off, and someone who isn't on the team changes nobody's.
- Only a lead changes the patterns, limits, holidays or time zone.
- No change adds work to a working day, from today on, and leaves it over the limit. That counts every saved step and callback, including the steps of earlier tries. A day can still go over when time or a new time zone makes work late, a lead lowers the limit, or days off bring a callback and other work together. Days off also move whole days of steps to other dates.
- Steps are ticked in order, and never after a reply.
- A step or a callback is ticked only once it's due. On a day off, the next working day's work counts as due. A tick is undone only on the working day that it counts toward.
- A callback is booked or moved only to one of its rep's working days, from today to 366 days ahead.
- Only a prospect's latest callback changes, though the proof doesn't cover the notes. One that's ticked keeps its date, and goes only with its prospect.
- A started prospect keeps their steps. While they have a tick or a reply, their start can't be undone, though they can be deleted or tried again.
- Only a prospect with every step ticked and no reply gets an earlier try. It's an exact copy of their pattern's name, steps and ticks, and takes them off that pattern. It never changes, and it's erased when they're deleted, and only then.
- Someone who's on no pattern gets a reply only if they have an earlier try.
- Only days off after today are added or taken back.
- Nothing adds to a rep's prospects and leaves them with more than 20,000.

No mutation makes a new repeat among a rep's prospects. That's proved, but isn't checked before a save, and it takes the Unicode library's word for which texts differ only in case.

That callbacks only follow a reply, and that only the latest can be open, is part of the saved types, and is checked on every change. Nobody can be on two patterns at once, since the saved data has room for only one, and an earlier try has no steps left.

The proof about full days relies on no saved step having been done early. Each mutation is proved to keep that true, and a new release checks it of the rows that it starts with.

**Proved of the queries and mutations that exist now**
- A rep's start of their own queued prospects, on a pattern that hasn't changed, is accepted exactly when all its steps fit. It saves that pattern's steps, from today.
- The number that a rep is offered is exactly how many would be accepted, and one more would overfill the day that's named. Which of several such days is named is only tested.
- The chart has at least 15 of the rep's working days, in order, with no weekend, holiday or time off. Each day's total counts all of its saved steps and callbacks. How many of those are done or late, and that the chart reaches the last step, are only tested.
- A tick that's accepted is saved, and makes no room. A reply takes the remaining steps out of the count, undoes no tick, and ticks only the step that it names.
- A tick, an untick, a reply, taking one back, putting someone back in the queue, trying again and a delete never land on a later try than the one that they name, or on a start with another digest. That the digest differs for another pattern or day, and that each screen names the start that it shows, are only tested.
- A rep's callback for their own prospect, who has replied and has none open, is accepted exactly when its date is a working day in range that has room. A booking or a move that's accepted leaves it open on that date, and so does a reply or an answer that books one.
- A callback is moved, canceled, ticked, answered or unticked only from a screen that showed its latest version. That each change makes a new version is only tested.
- A callback's tick is saved and makes no room. Canceling takes just that callback off the prospect.
- Trying again is accepted exactly when the rep is on the team, and their own prospect is on the start that was shown, with every step ticked and no reply. It leaves them waiting, with their details and notes unchanged, and changes no day's count.
- A reply with no callback, for a rep's own prospect who's waiting, is accepted exactly when the rep is on the team, the prospect has an earlier try, the screen showed them waiting after the latest one, and it ticks no step. So it needs no room. Taking it back leaves them waiting again. That this needs no room, and returns them to their place, is only tested.
- A pattern's steps are put in order with none lost, added or changed. That the mutations save this result, and that steps on the same day keep their order, is only tested.
- The queue that Today draws from has each of the rep's waiting prospects exactly once. Nobody who has replied is in it, or can be started. Its order, and what Today shows of it, are only tested.
- Only someone on the team can ask for the patterns, days off or time zone, and a rep's list of days off has nobody else's time off. A rep's plan and prospects can be asked for only by them or a lead.
- Looking up another rep's prospect is refused just like looking up one that doesn't exist. That each request passes on this same refusal is only tested.

**Proved of the functions that plan**
- A late tick shifts the remaining steps by the same number of working days. No step that's left is planned in the past, or nearer to the one before it than the pattern says.
- A step's working day never has the date of a weekend, a holiday or its rep's time off.
- An open callback takes one place, on its rep's first working day that's on or after both its date and today.

The proofs take the store's word for how tables behave, and sign-in's for who is calling. They say nothing of a call that panics, which saves nothing. Working out today's date in the team's time zone is only tested.

**Only tested**
- Everything on the page, including how a pasted list is read, and accounts and invitations.
- That a rep's plan loads, and that a fair add, edit, tick, reply, answer, move, cancel, undo or day off is accepted.
- That details, notes and a callback's answer are saved as they were typed, and that an add skips nobody but repeats, and says which it skipped.
- That a delete from an old screen is stopped by changes other than a new start, and how much room a refused add says there is.
- That an open callback is removed only by canceling it or deleting its prospect, and which day a refused booking names.
- The lists of tasks and prospects, the dates and the lines for earlier tries on a prospect's screen, the next day with room, how many callbacks were promised in a break, and the lead's table of the team.
- That nothing else in the server's answers tells a rep about another rep, or tells someone who has no limit about the team.

src/plan.tests compares the server with a hand-kept wall calendar, over generated weeks with two reps, callbacks, earlier tries, days off, edited patterns and changes of time zone. Other tests cover old screens, races, lost replies and crashes.

## Reading the code
- src/calendar.stet, run.stet, callback.stet and workload.stet are the planning, as pure functions. Start there.
- src/state.stet, plan_rules.stet and prospect_rules.stet have the saved data and its rules, and access.stet says who may see what. current_try.stet keeps an old screen from acting on a later start. routes.stet lists the files that the page calls.
- `State.load`, `Run.falls_on` and the other spec functions say what the claims mean. They never run, and are kept apart from the code on purpose.
- site/src/ is the page, which starts in app.stet, and share/ is what both sides use.

The page uses Stet's look, data table, dialogs, toasts, tooltips, combobox, avatars and icons. The chart is drawn by hand, since there's no part for one. Tabs and menus are left out, since the screens are links and no row has enough buttons for a menu. So is the sortable list, since a pattern's steps go in the order of their days, and anyone in the queue can be started.

## Putting it online
Stet's pages are experimental.

For a hosting service, run `stet release --verify --target x86_64-linux-gnu` and then `stet deploy docker`, which adds a Dockerfile and out/backup. Ship everything in out/, and give it these settings. `stet doc DEPLOY BACKUPS` has the rest.
- HOST=0.0.0.0 serves other machines, and PORT is 8080 by default. HOSTS lists the names that people call it by, separated by commas, such as notes.example.com or a router's nas.lan or nas.fritz.box. The server refuses any other, apart from an address or a local name such as localhost.
- STET_BEHIND_PROXY=https says that a proxy in front of it handles TLS. With no proxy, as on a local network, set it to `none`. Passwords and cookies then travel unencrypted.
- DATA is the folder that it saves in, which has to be on a disk that lasts. After the first start, set DATA_THERE=1, so that it won't start empty if that disk is missing. Back it up with `out/backup --from FOLDER --to NEW_FOLDER`, and never with cp.
- ADMIN_EMAIL and ADMIN_PASSWORD add an admin. Use an address that's yours, since its mail can reset the password. If no admin can sign in, a new address adds another.
- SMTP is the mail relay's HOST:PORT, and SMTP_LOGIN is user:password@HOST if it needs a login. MAIL_FROM is the sender's address, and SITE_URL is where a mail's links lead.
