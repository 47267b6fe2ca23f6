# Follow-Ups That Fit

An outreach planner for one team. It tells each rep how many new prospects they can start today without burying themselves in follow-ups, and names the day that sets the limit.

A lead defines the follow-up patterns, gives each rep a daily limit, and sees how full everyone's days are. Reps queue prospects, start those who fit, tick off steps and record replies. Late steps, holidays and time off move the plan by themselves. NOTES.md has the rules, and the open questions.

## Starting it
It's written in Stet, and needs Node 22.15 or later.

    ADMIN_EMAIL=you@example.com ADMIN_PASSWORD=a-long-password stet run --watch

Open http://127.0.0.1:8081, sign in, and follow the three steps there. Give yourself a limit to try it as a rep. Others join with a mailed code, which `stet run` prints, or are invited, and see nothing of the team until they have a limit. Any admin can demote or disable another.

`stet prove` proves the claims, and `stet test --scripts` runs the tests, one of which needs Python 3. Run `stet accept` after changing a saved type.

## What's proved, and what's only tested
**Proved for every mutation**
- Nobody changes another rep's prospects, steps or time off.
- Only a lead changes the patterns, limits, holidays or time zone.

**Proved of the functions that decide**
- The check before a start refuses exactly when one of its days would go over the limit. The number that's offered fits, and one more would overfill the day that's named. Finding a rep's saved steps to count, calling the check and showing its answer are only tested.
- A late tick shifts the remaining steps by the same number of working days, and no tick makes room. No step that's left is planned in the past, or nearer to the one before it than the pattern says.
- A working day's number never leads to a day off that's in the rep's calendar. Filling that calendar, skipping weekends and converting to and from dates are only tested.
- Only their rep or a lead can get the right to read a prospect's details. That each query asks on behalf of its caller is only tested.

**Checked before each change is saved, and not proved:** no change adds work to a day and leaves it over the limit, a started prospect keeps their steps, no step is ticked early, and only future days off change.

**Only tested:** everything on the page, and that one rep can't see another's workload. The tests compare the plan with a hand-kept wall calendar over generated weeks, and cover old screens, races, lost replies and crashes.

## Reading the code
- src/calendar.stet, run.stet and workload.stet are the planning, as pure functions. Start there.
- src/state.stet and plan_rules.stet have the saved data and its rules, and access.stet says who may see what. routes.stet lists the files that the page calls.
- site/src/ is the page, which starts in app.stet, and share/ is what both sides use.

The page uses Stet's look, data table, dialogs, toasts, tooltips, combobox, avatars and icons. The chart is drawn by hand, since there's no part for one. Tabs and menus are left out, since the screens are links and no row has enough buttons for a menu. So is the sortable list, since a pattern's steps go in the order of their days, and anyone in the queue can be started.

## Putting it online
Stet's pages are experimental.

For a hosting service, run `stet release --verify --target x86_64-linux-gnu` and then `stet deploy docker`, which adds a Dockerfile and out/backup. Ship everything in out/, and give it these settings. `stet doc DEPLOY BACKUPS` has the rest.
- HOST=0.0.0.0 serves other machines, and PORT is 8080 by default. HOSTS lists the names that people call it by, separated by commas, such as notes.example.com or a router's nas.lan or nas.fritz.box. The server refuses any other, apart from an address or a local name such as localhost.
- STET_BEHIND_PROXY=https says that a proxy in front of it handles TLS. With no proxy, as on a local network, set it to `none`. Passwords and cookies then travel unencrypted.
- DATA is the folder that it saves in, which has to be on a disk that lasts. After the first start, set DATA_THERE=1, so that it won't start empty if that disk is missing. Back it up with `out/backup --from FOLDER --to NEW_FOLDER`, and never with cp.
- ADMIN_EMAIL and ADMIN_PASSWORD add an admin. Use an address that's yours, since its mail can reset the password. If no admin can sign in, a new address adds another.
- SMTP is the mail relay's HOST:PORT, and SMTP_LOGIN is user:password@HOST if it needs a login. MAIL_FROM is the sender's address, and SITE_URL is where a mail's links lead.
