# Reviews

## 2027-01-08, of 24e436c
Three bugs. None overfills a day, or lets anyone see or change another rep's work.

### Bugs, worst first
**1. A tick that's meant for an earlier try marks a call of the new try as done.** Ann's limit is 2, "Short" has days 1 and 2, and "Calls" has days 1, 3 and 10. She starts Kim on Short on Monday, March 15, 2027.
- Input: on Today she opens "Record reply" for Kim, chooses "Interested", and leaves it open, with "Today's call" at "I did it, so tick it off". In another tab she ticks Kim's calls on March 15 and 16, tries Kim again, and starts her on Calls. Then she presses "Save reply" in the first tab.
- Right answer: it's refused, or the reply is saved with no new tick. The call that the dialog asked about is Short's first, which is already ticked.
- What it did: with no warning, Calls' first step was ticked as "Call on Tue, Mar 16", though that call was never made.
- A plain tick does it too. A phone that has been offline since March 15 still shows Short's "Call on Mon, Mar 15". Ticking that on March 17, once Kim is on Calls, ticks Calls' first step.
- So does a slow request. Kim is on a one-step pattern, and the phone's tick takes 20 seconds to arrive. Meanwhile Ann ticks it in another tab, tries Kim again and starts her on Calls. One call is then recorded as two, and Calls' first call is no longer due.

**2. "Edit details" runs the lines of a phone number together.** Seen in Chromium, with the built server.
- Input: paste these three lines, which NOTES.md allows, with a tab in place of each `→`. Then open Ida, and press "Edit details".

      Name→Phone
      Ida→"555 0100
      555 0101"

- Right answer: the field shows two numbers, and a small edit keeps them apart.
- What it did: the field showed `555 0100555 0101`. Typing a space at its end and saving stored that, and her phone link became `tel:55501005550101`. The numbers are kept if only another field is edited.

**3. A delete from an old screen isn't stopped by a new pattern that has the same name.** This does little harm.
- Input: Kim is on "Calls" (days 1, 3 and 10), with no tick, and Ann looks at her screen. Elsewhere Ann puts her back in the queue, and the next day starts her on another pattern named "Calls" (days 1, 2, 3 and 4). Then the first screen's delete request arrives.
- Right answer: it's stopped once, as NOTES.md says, since her pattern has changed.
- What it did: it was accepted at once.

### For the owner to decide
Each of these follows NOTES.md or README.md. I tried each, and it could hurt a user.
- **Should someone who's been tried again be able to reply?** Ann tries Ida again, and Ida then answers the old calls with "stop calling". Recording that is refused with "Ida hasn't been started", and "Try again" can't be undone. Ann has to delete Ida, or start her first, which is refused on a full day. Until then Ida is in the queue, to be called.
- **Should a pasted row be skipped when only its extra columns differ?** Under the heading `First name,Surname,Company,Mobile`, the rows `John,Smith,Acme,555 0100` and `John,Park,Acme,555 0101` add one "John". John Park is dropped, and the page says "Skipped 1 that you already have", without naming him.
- **Should a rep be warned when days off overfill a day beyond the chart?** With a limit of 2 on March 15, Ann books callbacks for May 3, 4 and 5, and takes that week off. All three fall on May 10. "Days off" says that 3 were promised in the break, but nothing says that May 10 is over the limit.
- **Who makes the callbacks of a rep who's taken off the team?** Once Ann's limit is cleared, her open callback is in nobody's plan, and nobody can move or make it. Neither Team nor People links to her prospects, unless her account is also disabled.

### What I tried, and found no fault in
- **The built server:** 20 starts racing for room for 3, and 3,000 starts, ticks, undos and tries from 16 callers at once. The counts added up, and were the same after a kill. With its journal cut in half, it refused to start and said why.
- **Sizes and odd input:** 500 of the longest prospects in emoji, on the longest pattern; 19,501 prospects with 6,000 callbacks and 16 patterns, a limit of 0 and a year off; every time zone; and absurd dates and page numbers. No call took over a second.
- **Scenes:** a tab left open overnight, a lost reply, typing across a reload, the queue's order after the clock went back, a time zone that takes the date back, a stranger, a disabled rep, and inviting an address that's in use. The wall-calendar tests passed two minutes of new inputs.
- **Chromium:** double clicks, half-typed dates, reordering a pattern's steps, a chain of callbacks, and two screens at 360 pixels.
- **27 pasted lists,** with quotes, a byte-order mark and cells of several lines. In a tab list, a two-line cell whose own quotes aren't doubled adds its second line as a person. I didn't count that, since it's badly quoted and I had no spreadsheet to show that one copies it so.

I didn't try data saved by an earlier release, or real mail.
