# Follow-Ups That Fit

This is an outreach planner for one team. Each prospect that a rep starts today brings follow-ups on later days, and those can pile up. The app tells each rep how many more prospects they can start today without overfilling any day, and names the day that sets that limit.

A lead defines the follow-up patterns, gives each rep a daily limit, and sees how full everyone's days are. Reps queue prospects, start those who fit, tick off steps, record replies, book the callbacks that prospects ask for, and try again with those who never replied. Late steps, holidays and time off move the plan by themselves. SPEC.md is the owner's brief, and NOTES.md has the rules.

## Running it
The app is written in Stet, and needs Node 22.15 or later. This command starts a server that has one account, an admin's, and keeps its data in the folder data/.

    ADMIN_EMAIL=you@example.com ADMIN_PASSWORD=a-long-password stet run --watch

Open http://127.0.0.1:8081, sign in, and follow the three steps there. Give yourself a limit to try it as a rep, and Today then says how many prospects you can start. Others join with a mailed code, which `stet run` prints, or are invited. They see nothing of the team until they have a limit. Any admin can demote or disable another.

### An example
With that server running and still empty, paste these commands into a second terminal. They make the same requests as the page. You give yourself a limit of 5, add a pattern that calls on working days 1, 3 and 10, start two prospects on it, and ask how many more fit today.

```sh
site=http://127.0.0.1:8081 cookies=$(mktemp)
call() { curl -s -b "$cookies" -c "$cookies" -H "Origin: $site" --json "$2" "$site/_calls/$1"; }

call account/sign_in '{"email": "you@example.com", "password": "a-long-password"}' >/dev/null
me=$(call account/me '{}' | grep -o '"id":"[^"]*"')
call team/set_limit '{'"$me"', "change": {"was": null, "now": 5}}' >/dev/null
call patterns/add '{"pattern": {"name": "Calls", "steps": [{"day": 1}, {"day": 3}, {"day": 10}]}}' >/dev/null

pattern=$(call patterns/list '{}' | grep -o '{.*}')
ids=$(call prospects/add '{"batch": [{"name": "Ida"}, {"name": "Joe"}]}' | grep -o '"ids":[^]]*]')
call outreach/start '{'"$ids"', "seen": '"$pattern"'}' >/dev/null
call today/of '{"rep_id": null}' | grep -o '"count":[0-9]*'
```

The last command prints `"count":3`, since each of the pattern's three days now has 2 of its 5 places taken. In the browser, Today says "3 more prospects can be started today".

## Pasting a list
With no heading, the columns are name, company, phone, email and notes. With one, there may be any number, in any order. These titles are known, whatever their case or the spaces around them:

| Detail | Titles |
|-|-|
| Name | Name, Full name, First name, Last name |
| Company | Company, Company name |
| Phone | Phone, Phone number |
| Email | Email, E-mail, Email address |
| Notes | Notes |

- The first row that isn't blank is a heading if it has a title for a name, or any two known titles.
- Where there's no Name or Full name column, the name is the first and last names, or whichever isn't blank.
- If two columns give the same detail, the left one is used. Each titled column that isn't used goes into the notes, after the row's own note, as a line like "Title: CFO". A blank cell adds no line.
- A list has up to 500 rows besides its heading, and one bad row refuses all of it. It's also refused if its heading has no title for a name, if a cell that isn't blank has no title above it, or if a row's notes come to over 2,000 characters.
- A row is skipped as a repeat if it has the same name, company, phone and email as an earlier row, or as someone who's already saved. The message gives the lines of the first ten that were skipped, and a row of several lines goes by its first.
- If two such rows differ in an extra column, such as "Surname", the list is refused, and the message names both lines and that column. Case and surrounding spaces make no difference there, but a blank cell differs from one that isn't.
- Extra columns don't tell a row apart from someone who's already saved. If John Smith was added as "John" with "Surname: Smith" in his notes, a later list's John Park of the same company is skipped, and the message gives his line.

## What's proved, and what's only tested
Something that's proved holds for every input, and something that's only tested holds for the cases that were tried. Below, "always" marks what's proved of every request that saves something, including any that's added later, and is also checked before each save. "Proved" marks what's proved of the requests and functions that exist now.

### Your days don't get overfilled
- **Always:** No change adds work to a working day, from today on, and leaves it over the limit. That counts every step and callback, including the steps of earlier tries. A day can still go over when time or a new time zone makes work late, a lead lowers the limit, or days off bring a callback and other work together. Days off also move whole days of steps to other dates.
- **Proved:** The number of starts that you're offered is exactly how many would be accepted, and one more would overfill the day that's named. Starting your own queued prospects, on a pattern that hasn't changed, is accepted exactly when all their steps fit, and saves that pattern's steps from today. Neither a tick nor trying again makes room. The chart has at least 15 of your working days, in order, and each total counts all of that day's work.
- **Only tested:** Tests check which of several equally tight days is named, and which is the next day with room. They also check the chart's counts of done and late work, that it reaches the last step, and the lead's table of the team.

### Steps fall on the right days
- **Always:** A started prospect keeps their steps. Those are ticked in order, only once they're due, and never after a reply. On a day off, the next working day's work counts as due. A tick is undone only on the working day that it counts toward. Only days off after today are added or taken back.
- **Proved:** A late tick shifts the remaining steps by the same number of working days. No step that's left is planned in the past, on a day off, or nearer to the one before it than the pattern says. Sorting a pattern's steps loses, adds and changes none of them.
- **Only tested:** Tests check today's date in the team's time zone. They also check that a pattern is saved as it was sorted, and that steps on the same day keep their order.

### What you've recorded isn't lost
- **Always:** While a prospect has a tick or a reply, their start can't be undone, though they can be deleted or tried again. Only someone with every step ticked and no reply gets an earlier try. It's an exact copy that never changes, and it's erased when they're deleted, and only then. Someone who's on no pattern gets a reply only if they have an earlier try.
- **Proved:** A tick that's accepted is saved. A reply takes the remaining steps out of the count, undoes no tick, and ticks only the step that it names. You can try your own prospect again exactly when you're on the team, and they're on the start that you were shown, with every step ticked and no reply. They then wait in the queue, with their details and notes unchanged. A reply from them that has no callback and ticks no step needs no room, and taking it back leaves them waiting again.
- **Only tested:** Tests check that details, notes and answers are saved as they were typed. They also check that taking back a waiting prospect's reply needs no room, and returns them to their place.

### A callback is kept
- **Always:** A callback is booked or moved only to one of its rep's working days, from today to 366 days ahead. It's ticked and unticked by the same rules about days as a step. Only a prospect's latest callback changes, though this doesn't cover the notes. One that's ticked keeps its date, and goes only with its prospect. The saved types allow callbacks only after a reply, and only the latest to be open.
- **Proved:** An open callback takes one place, on your first working day that's on or after both its date and today. If your prospect has replied and has none open, a booking is accepted exactly when its date is a working day in range that has room. A booking or a move that's accepted leaves the callback open on that date. A tick is saved, and canceling takes off just that callback.
- **Only tested:** Tests check that only canceling it or deleting its prospect removes an open callback. They also check which day a refusal names, and how many callbacks a break says were promised in it.

### Nobody is in your list twice
- **Always:** Nothing adds to a rep's prospects and leaves them with more than 20,000. The saved data has room for only one pattern for each prospect.
- **Proved:** No request makes a new repeat, even one that's added later, though this isn't checked before a save. The queue that Today draws from has each waiting prospect exactly once. Nobody who has replied is in it, or can be started.
- **Only tested:** Tests check how a pasted list is read, that an add skips only repeats and says which, and how much room a refused add says there is. They also check the queue's order, and what Today shows of it.

### An old screen doesn't change the wrong thing
- **Proved:** A tick, an untick, a reply, taking one back, undoing a start, trying again and a delete never land on a later try than the one that they name, or on a start with another digest. A callback is changed only from a screen that showed its latest version.
- **Only tested:** Tests check that another pattern or day gives another digest, that each screen names the start that it shows, and that each change gives a callback a new version. They also check that other changes stop a delete.

### Your work is your own
- **Always:** Nobody changes another rep's prospects, steps, callbacks, earlier tries or time off, and someone who isn't on the team changes nobody's. Only a lead changes the patterns, limits, holidays or time zone.
- **Proved:** Only you or a lead can ask for your plan and prospects. Only someone on the team can ask for the patterns, days off or time zone, and your list of days off has nobody else's time off. Looking up another rep's prospect is refused just like looking up one that doesn't exist.
- **Only tested:** Tests check that each request passes on that same refusal, and that nothing else in an answer tells a rep about another, or tells someone who has no limit about the team. Accounts and invitations are only tested too.

### What the proofs leave out
Everything on the page is only tested, and so are the lists and dates that the server gives it for tasks, prospects and earlier tries. So is the fact that a plan loads, and that a fair request is accepted, except where that's said to be proved above.

The proofs take the store's word for how tables behave, sign-in's for who is calling, and the Unicode library's for which texts differ only in case. They say nothing of a request that panics, which saves nothing. The proof about full days relies on no saved step having been done early. Each request is proved to keep that true, and a new release checks it of the rows that it starts with.

## Working on it
`stet prove --thorough` proves the claims, and `stet test --thorough --scripts` runs the tests, one of which needs Python 3. Together they take 15 to 30 minutes from cold, so while you work, run one file's tests, as in `stet test src/today.tests`. Run `stet accept` after changing a saved type.

- src/calendar.stet, run.stet, callback.stet and workload.stet are the planning, as pure functions. Start there. plan.stet gathers one rep's plan from the saved rows.
- src/state.stet, plan_rules.stet and prospect_rules.stet have the saved data and its rules, and access.stet says who may see what.
- src/routes.stet lists the files that the page calls. The parts in src/outreach/ move a prospect along, and old_screens.stet keeps them from acting on a later start than was shown.
- site/src/ is the page, which starts in app.stet, and share/ is what both sides use.
- src/test_helpers/ has the requests, page readers and sample values that the tests share.

src/plan.tests compares the server with a hand-kept wall calendar over generated weeks, and src/access.tests searches for a request that leaks something or breaks a rule. That search doesn't get a withdrawn invitation or a password reset to save, so only ordinary tests cover those. Other tests cover old screens, races, lost replies and crashes.

The wall calendar, the rules that are checked before each save, and spec functions such as `State.load` and `Run.falls_on` repeat the code on purpose. Don't merge them with what they check.

The page uses Stet's look, data table, dialogs, toasts, tooltips, combobox, avatars and icons. The chart is drawn by hand, since there's no part for one. Tabs and menus are left out, since the screens are links and no row has enough buttons for a menu. So is the sortable list, since a pattern's steps go in the order of their days, and anyone in the queue can be started.

## Putting it online
Stet's pages are experimental.

For a hosting service, run `stet release --verify --target x86_64-linux-gnu` and then `stet deploy docker`, which adds a Dockerfile and out/backup. Ship everything in out/, and give it these settings. `stet doc DEPLOY BACKUPS` has the rest.
- HOST=0.0.0.0 serves other machines, and PORT is 8080 by default. HOSTS lists the names that people call it by, separated by commas, such as notes.example.com or a router's nas.lan or nas.fritz.box. The server refuses any other, apart from an address or a local name such as localhost.
- STET_BEHIND_PROXY=https says that a proxy in front of it handles TLS. With no proxy, as on a local network, set it to `none`. Passwords and cookies then travel unencrypted.
- DATA is the folder that it saves in, which has to be on a disk that lasts. After the first start, set DATA_THERE=1, so that it won't start empty if that disk is missing. Back it up with `out/backup --from FOLDER --to NEW_FOLDER`, and never with cp.
- ADMIN_EMAIL and ADMIN_PASSWORD add an admin. Use an address that's yours, since its mail can reset the password. If no admin can sign in, a new address adds another.
- SMTP is the mail relay's HOST:PORT, and SMTP_LOGIN is user:password@HOST if it needs a login. MAIL_FROM is the sender's address, and SITE_URL is where a mail's links lead.
