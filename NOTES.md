# Notes

## Open questions about the spec
None.

## Rules that must always hold
**Who may do what**

1. A visitor sees only the sign-in form. Someone who has joined sees nothing of the team until a lead gives them a daily limit.
2. A rep sees the patterns, the team's holidays, and their own prospects, plan and time off. They see nothing of another rep's.
3. A lead also sees every rep's plan and prospects. An admin is a lead who also gives out roles. Either can be given a limit, and work as a rep too.
4. Only a lead changes the patterns, the daily limits, the team's holidays or its time zone.
5. Nobody changes someone else's prospects, callbacks or time off, not even a lead, so nobody takes over the prospects of a rep who has left. Someone who isn't on the team can't change their own either.

**The plan**

6. Nothing that a rep does adds work to a working day and leaves it over their limit, whatever their screen showed. Each step and each callback takes one place. The one exception is that adding or canceling days off is never refused for room. It moves whole days of steps to other dates, even a day that's over the limit, and may overfill a day that has a callback.
7. The number of starts that's offered is exact: that many are accepted, and one more would overfill the day that's named.
8. A late step shifts the remaining ones by the same number of working days, as soon as it's overdue. So two steps are never closer together than the pattern says, even if that overfills a day.
9. Steps are ticked in order, and no step or callback is ticked before it's due. A tick makes no room, since work that's done today still counts toward today, even once its prospect is tried again.
10. No step is planned for a day off. Days off can be added or taken back only for days after today.

**Prospects**

11. No add or edit makes a new repeat among a rep's prospects, whatever their screen showed. A repeat has the same name, company, phone and email, whatever their case.
12. A pasted list is either refused whole, or every cell of each person added is saved where its title says, or else in their notes. It's refused if two of its rows would be repeats of each other, but differ in an extra column.
13. Nothing adds to a rep's prospects and leaves them with more than 20,000, whether queued, started or finished.
14. Nobody is in the queue twice, or on two patterns at once. Until they're tried again, a prospect keeps the steps that they were started on, whatever happens to the pattern.
15. A reply ends the pattern: its remaining steps leave the plan, and can't be ticked. Nobody who has replied is in the queue, or can be started. Someone who has never been started has no reply.
16. Only a prospect who has replied has callbacks, and at most one of them is open, meaning not yet ticked.
17. A callback is never lost, and only its rep changes its date. Until it's ticked, canceled or deleted, it's in the plan exactly once, on the rep's first working day that's on or after both its date and today.
18. A prospect can be tried again only while their status is "No reply". An earlier try's line never changes, and goes only when its prospect is deleted.

**Old screens**

19. A request acts only on what its screen showed, and is otherwise refused with the reason:
    - A tick, an untick, a reply, taking one back, "Put back in the queue" and "Try again" are refused if the prospect has since been tried again, or started on another pattern or day.
    - Anything done to a callback is refused if the callback has changed since, even if it was changed back.
    - A delete is stopped once if the prospect's details, start, ticks, reply or callbacks have changed since, or they've been tried again.

## Other rules
**Days and limits**
- The working days are Monday to Friday in the team's time zone, less the team's holidays and the rep's own time off.
- The team's time zone is UTC until a lead sets it. Changing it can change which day it is, and steps keep their dates.
- A day off makes every step from that day on a working day later, and canceling it undoes that. Days off can be up to a year ahead. Canceling a break that has begun ends it today.
- Whatever is started or ticked on a day off counts toward the next working day, however far off that is. So Friday's step is a day late if it's ticked on Saturday, and a rep who is away can tick the steps of their day back.
- A daily limit is 0 to 500 steps. Lowering it moves nothing that's planned, 0 pauses starts, and clearing it takes the rep off the team but keeps their prospects.
- The plan expects an overdue step or callback to be done today, and counts it as late. A day that's over the limit is drawn in red, and takes no starts.
- Of days that are equally tight, the first one after today is named as setting the limit. Today is named only if it's tighter than all the others.

**Patterns and starts**
- A pattern has 1 to 20 steps within 60 working days, and begins on day 1. Two steps may share a day. Steps can be typed in any order, and are saved in the order of their days.
- A new prospect waits in the rep's queue, oldest first, and takes no room until they're started.
- Several prospects can be started at once. If they don't all fit, nobody is started.
- A start can be undone until a step is ticked or a reply is recorded. One that's undone and made again that day, on a pattern with the same name and steps, counts as the same start.
- A prospect's latest tick can be undone on the working day that it counts toward.

**Adding and deleting prospects**
- An add skips a repeat, and an edit that would make one is refused. Repeats that are already saved can be edited in any way that makes no new match. Two reps may have the same person.
- An add that would pass 20,000 prospects is refused whole, and says how many more there's room for. Skipped repeats don't count. A rep who already has more can do everything but add new ones.
- A pasted list's cells are split at tabs, or if it has none, at commas. A quoted cell other than a name may have several lines, unless those look like other rows: it has a tab, or in a comma list, a comma after its first line. If the names aren't in the first column and the cell isn't its row's last, its first line can't be blank or have such a comma either.
- A heading chooses the columns once, for every row. So a row whose Name is blank is refused even if it has a First name, and a later row that looks like a heading is read as a person.
- Deleting a prospect erases their steps, callbacks and earlier tries too, and gives back the places of any that were done today.

**Replies**
- A reply can be recorded at any time after the start, even after the last step. If a step is due when its dialog opens, the rep says whether they did it, and then it's ticked too.
- A reply can be taken back if the remaining steps fit, and the prospect has no callback, open or done. That erases its note, so the rep is asked first if it has one.
- A late reply is one from someone who's waiting to be tried again. It needs no room and ticks nothing, and lists show no pattern or steps for them. Taking it back needs no room either, and returns them to their place in the queue.

**Callbacks**
- A callback is booked in the reply dialog, or later on the prospect's screen. Its date is one of the rep's working days, from today to 366 days ahead, and its optional note has up to 200 characters.
- The reply dialog saves both the reply and the callback, or neither. Room is judged with the replier's remaining steps gone.
- A refusal for a full day or a day off names the first later working day with room, if there's one in range.
- An open callback can be canceled, which leaves no trace, or have its date and note changed. A new date follows the booking rules, except that the callback doesn't count against the day on which it already falls, and needs no room there. A date that's left as it was isn't checked.
- An overdue callback shifts nothing else, and the chart doesn't grow to reach a callback.
- A callback keeps its date when days off move the steps around it. If it falls on another day than was promised, it shows both. Each listed holiday or time off says how many of the viewer's open callbacks were promised in it.
- Once the latest callback is due or ticked, the rep can record or correct its answer: an outcome and a note. That ticks it if it's open, and can book the next one.
- Only the latest callback's tick can be undone, on the working day that it counts toward. That erases its answer, so the rep is asked first if it has one. If it was ticked on a day off and the break was then cut short, undoing the tick puts it back on a later day, which has to have room.

**Trying again**
- "Try again" asks first, and then puts the prospect back in the queue, with their details and notes, to be started on any pattern. It needs no room, and can't be undone.
- They go behind everyone who's waiting, and ahead of anyone who's added or tried again later. Undoing their next start returns them to that place.
- They can be tried again as soon as their last step is ticked. That step stays in its day's chart and list, but its tick can no longer be undone.

**Screens and dialogs**
- Callbacks come first in a day's list, earliest promise first, then oldest prospect, with their notes.
- A prospect with an open callback has the status "Callback", which sorts first and can be filtered for. Their next step is the day on which it falls, and the lead's table counts them as in progress. Anyone else who has replied is listed with their latest outcome.
- A list that's sorted by status has those who are waiting in the queue's order. "Next step" gives the year when it isn't this year in the team's time zone. A search goes by its first 1,000 bytes.
- A prospect's screen shows their reply, and then each callback with its promised date, when it was done, and its answer. It has a line for each earlier try, oldest first: the pattern's name as it was, the date of the start, and the date on which the last step was ticked. A lead sees all of that, but no buttons.
- A detail that has several lines keeps them in "Edit details", and each line of a phone or an email is a link of its own.
- A form that's refused stays as it was typed. If a reply or a callback was refused because of rule 19, its dialog has to be opened again before it can be saved.
- Escape or a click outside a dialog asks before it discards what was entered. Cancel doesn't ask.
