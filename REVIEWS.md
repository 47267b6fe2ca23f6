# Reviews
The five bugs below have since been fixed, and the owner has answered the questions. NOTES.md has the rules as they are today.

## 2027-01-08, of 24e436c
Three bugs. None overfills a day, or lets anyone see or change another rep's work.

### Bugs, worst first
**1. A tick that's meant for an earlier try marks a call of the new try as done.** Ann's limit is 2, "Short" has days 1 and 2, and "Calls" has days 1, 3 and 10. She starts Kim on Short on Monday, March 15, 2027.
- Input: on Today she opens "Record reply" for Kim, chooses "Interested", and leaves it open, with "Today's call" at "I did it, so tick it off". In another tab she ticks Kim's calls on March 15 and 16, tries Kim again, and starts her on Calls. Then she presses "Save reply" in the first tab.
- Right answer: it's refused, or the reply is saved with no new tick. The call that the dialog asked about is Short's first, which is already ticked.
- What it did: with no warning, Calls' first step was ticked as "Call on Tue, Mar 16", though that call was never made.
- A plain tick does it too. A phone that has been offline since March 15 still shows Short's "Call on Mon, Mar 15". Ticking that on March 17, once Kim is on Calls, ticks Calls' first step.
- So does a slow request. Kim is on a one-step pattern, and the phone's tick takes 20 seconds to arrive. Meanwhile Ann ticks it in another tab, tries Kim again and starts her on Calls. One call is then recorded as two, and Calls' first call is no longer due.

**2. "Edit details" runs the lines of a phone number together.** Seen in Chromium, with the built server.
- Input: paste these three lines, which NOTES.md allows, with a tab in place of each `→`. Then open Ida, and press "Edit details".

      Name→Phone
      Ida→"555 0100
      555 0101"

- Right answer: the field shows two numbers, and a small edit keeps them apart.
- What it did: the field showed `555 0100555 0101`. Typing a space at its end and saving stored that, and her phone link became `tel:55501005550101`. The numbers are kept if only another field is edited.

**3. A delete from an old screen isn't stopped by a new pattern that has the same name.** This does little harm.
- Input: Kim is on "Calls" (days 1, 3 and 10), with no tick, and Ann looks at her screen. Elsewhere Ann puts her back in the queue, and the next day starts her on another pattern named "Calls" (days 1, 2, 3 and 4). Then the first screen's delete request arrives.
- Right answer: it's stopped once, as NOTES.md says, since her pattern has changed.
- What it did: it was accepted at once.

### For the owner to decide
Each of these follows NOTES.md or README.md. I tried each, and it could hurt a user.
- **Should someone who's been tried again be able to reply?** Ann tries Ida again, and Ida then answers the old calls with "stop calling". Recording that is refused with "Ida hasn't been started", and "Try again" can't be undone. Ann has to delete Ida, or start her first, which is refused on a full day. Until then Ida is in the queue, to be called.
- **Should a pasted row be skipped when only its extra columns differ?** Under the heading `First name,Surname,Company,Mobile`, the rows `John,Smith,Acme,555 0100` and `John,Park,Acme,555 0101` add one "John". John Park is dropped, and the page says "Skipped 1 that you already have", without naming him.
- **Should a rep be warned when days off overfill a day beyond the chart?** With a limit of 2 on March 15, Ann books callbacks for May 3, 4 and 5, and takes that week off. All three fall on May 10. "Days off" says that 3 were promised in the break, but nothing says that May 10 is over the limit.
- **Who makes the callbacks of a rep who's taken off the team?** Once Ann's limit is cleared, her open callback is in nobody's plan, and nobody can move or make it. Neither Team nor People links to her prospects, unless her account is also disabled.

### What I tried, and found no fault in
- **The built server:** 20 starts racing for room for 3, and 3,000 starts, ticks, undos and tries from 16 callers at once. The counts added up, and were the same after a kill. With its journal cut in half, it refused to start and said why.
- **Sizes and odd input:** 500 of the longest prospects in emoji, on the longest pattern; 19,501 prospects with 6,000 callbacks and 16 patterns, a limit of 0 and a year off; every time zone; and absurd dates and page numbers. No call took over a second.
- **Scenes:** a tab left open overnight, a lost reply, typing across a reload, the queue's order after the clock went back, a time zone that takes the date back, a stranger, a disabled rep, and inviting an address that's in use. The wall-calendar tests passed two minutes of new inputs.
- **Chromium:** double clicks, half-typed dates, reordering a pattern's steps, a chain of callbacks, and two screens at 360 pixels.
- **27 pasted lists,** with quotes, a byte-order mark and cells of several lines. In a tab list, a two-line cell whose own quotes aren't doubled adds its second line as a person. I didn't count that, since it's badly quoted and I had no spreadsheet to show that one copies it so.

I didn't try data saved by an earlier release, or real mail.

## 2027-01-08, of 8de5cf0
A second review of the same code, which looked where the first didn't. Two more bugs. The first loses a tick, and the second only misleads.

### Bugs, worst first
**1. Undoing an earlier try's tick from an old screen erases a tick of the new try.** It's like bug 1 above, but by another request, so mending ticks and replies alone would leave it. Seen in a scene.
- Input: on Monday, March 1, 2027, Ann starts Kim on a one-step pattern and ticks the call. Her phone shows that on Today, and goes offline. On March 2, elsewhere, she tries Kim again, starts her on days 1, 3 and 10, and ticks the first call. Then she unticks Monday's call on the phone, which comes back online.
- Right answer: it's refused, and Tuesday's call stays done. NOTES.md says that a tick is undone only on the day that it counts toward, and never once its prospect has been tried again.
- What it did: with no warning, Tuesday's call was unticked, and was due again. So Kim would be called twice.

**2. When a pattern's form is refused and its steps are out of order, it reports faults that aren't there.** Seen in Chromium, with the built server.
- Input: press "New pattern", which has days 1, 3 and 10. Give it a name, clear the 3, and press "Save pattern". "Edit" does the same.
- Right answer: only the blank day is marked, and it gets the cursor.
- What it did: the days became 1, 10 and blank, and both the 10 and the blank said "This is required." The cursor was in the 10, so typing the missing day, 4, made that 104.
- Input: in a new pattern, change the 3 to 12, give that step the hint "last", and save with no name. Then enter a name, and save again.
- Right answer: it asks for a name, and then saves with no more said.
- What it did: it also said "This page has changed, and your text may not have been saved", and quoted "12" and "last". That was still on the screen once the pattern had been saved with both, so a lead might add it again.

### For the owner to decide
Each of these follows NOTES.md or README.md. I tried each, and it could hurt a user.
- **Should a rep be able to record a change of mind on a full day?** Ann's limit is 1, and her pattern has days 1, 3 and 10. On March 1 Ida is "Interested", with a callback on March 19. On March 3 Ann starts Joe, and then Ida rings to say no. The callback can't be answered before it's due, and moving it to today is refused for lack of room. Once it's canceled, taking back the reply is refused for the same reason. So Ida stays "Interested" for now, though recording her answer would add no work. A mistaken outcome can't be corrected then either.
- **Should a pasted list be shown before it's added, or be undoable?** Each of these was added with no warning, and prospects can only be deleted one at a time:
  - A title row, "Q1 leads", above the heading `Company→Name→Phone` adds people named "Q1 leads", "Company" and "Acme". Acme's company is "Ida Lee".
  - The heading `Contact name→Email→Organisation` has only one known title, so it's added as a person. Everyone's email is saved as their company, and their company as their phone.
  - A list with semicolons, as `Kim Ray;Acme;555 0102`, has each whole line saved as a name.
  - One spreadsheet column of names such as `Lee, Ida` adds "Lee", of the company "Ida".
- **Should "Put back in the queue" be stopped on an old screen?** Pressed on a screen that showed Monday's start, it undid Tuesday's start on another pattern, which had no tick yet.

### What I tried, and found no fault in
- **Earlier releases:** data saved by builds of 60cceb7, 2a0a27d and 69e5bf6 opened with the same plan and queue. Someone from then could be tried again, and that outlasted a kill. A reply that was typed before the upgrade was saved after it. Each old build then refused the newer data, and said why.
- **Mail, through a relay on this machine:** a good address among refused and stalled ones, ten odd addresses, a kill while the relay was down, joining with an invited address, and a lead's inviting an invited admin again. An invitation that can't be delivered shows only in the log, and eight stalled mails held up a reset for over 100 seconds. I didn't count those, since they're the mail library's way.
- **The built server:** two admins demoting each other at once, 150 times, which always left one. Also a write that ran out of room, a second server on the same data through a link, and DATA_THERE with no data.
- **Chromium:** a session that ends under an open dialog, and someone else's signing in there. Also nine tabs, plain HTTP under a LAN name, 500 steps in a day, a slow network, 31 reps, sorting and searching, odd limits, phones and emails, two leads editing a pattern, a pattern deleted just before a start, and Escape, Back and reload in dialogs. At 360 pixels, a very long unbroken name makes a prospect's screen or Patterns scroll sideways.
- **Scenes:** Today, Team and Prospects left open over midnight in New York, just after the clocks changed, and working during a long break.

I couldn't try a backup, since this copy of Stet can't make out/backup. I didn't try a relay with TLS or a login.
