# Reviews

## 8 January 2027, at ae6c9c9
I read the source and ran the built program in a terminal. I tried:

- Undo across ticks, sales, releases and clearing, and clearing with events that straddle the date or have a later hold.
- About 140,000 random keys in 120 books, with pastes, both ends of the calendar, days passing and screens down to 1 by 1. Nothing panicked, and no floor was sold twice.
- A file that's cut short, replaced, deleted or reached through a link, three desks saving at once, time zones, and long or wide names.
- 10,000 holds with a weekly tenant and 200 challenges, 300 holds in one lane, and 30 of the largest size. No command took over 3 seconds.

I found two bugs.

### Bug 1. After a tick is undone, its client can drop off the call list without ever being ticked off
**Input.** In a new file, press `s`, and `c` `y` to confirm the gala. Four calls are listed. Press Down and Space, which ticks off the Dental Congress by mistake, and `u`, which puts that call back. Press `u` again to undo the sale. Then press `1` `c` `y` to confirm the gala after all.

**The right answer.** The same four calls, with "Bumped: the space is sold" for the congress. It has gone from 2nd in line to bumped, and its only tick was undone. Rule 5 in NOTES.md keeps a client listed until they're ticked off. An undone tick *may* have been a real call, so it may also have been a slip. The program already allows for that when a deadline is set again, or a hold is released again.

**What it did.** The question and the Calls tab list three calls, and the congress isn't among them, also after a restart. The Events tab shows it as bumped. So a client whose floor is sold is never told, and nothing warns of that.

A promotion is lost in the same way. After `s`, `r` `y`, Space, `u` `u`, then `3`, Home and `r` `y`, the congress is first and nobody is listed.

### Bug 2. Clearing makes a call that offers a client a day that's long past
**Input.** On 8 January 2027, in a new file, press `s`, and `g` to go to 2026-03-10. With `n`, place "Gala 2026" and then "Dentists" in Ballroom A. With `a`, give Dentists a second hold on 2027-03-10. Go back to 2026-03-10, confirm Gala 2026 and tick off both calls. Then press `3`, `o`, Enter and `y`.

**The right answer.** Gala 2026 goes, and nobody needs a call. The ticket says that clearing "is only housekeeping, so it makes no calls". Nothing has changed for Dentists: the gala took place on that floor ten months ago, and their coming hold is untouched. The first open question in NOTES.md has a congress that's still running in mind. Here the hold ended before the date that was given, so there's nothing to offer, however that question is answered.

**What it did.** The question and the Calls tab list Dentists, with "The space they lost is open again. Offer a new place in line." for 10 Mar 2026. If the gala wasn't confirmed, the call is "Now first in line (was 2nd in line)." for that day. A returning client who was behind someone last year gets such a call, mixed in with the real ones.

### For the owner to decide
I saw each of these. They look deliberate, but could hurt.

1. **A call that's owed to a cleared event changes its meaning.** Confirm the sample's gala, tick nothing off, and clear a month later. Its call changes from "Confirmed." to "Released (was first in line).", though the event took place. This is the second open question in NOTES.md.
2. **Clearing can make a running event "open again" on floor that was used.** Confirm the gala, tick off the calls, and clear on the day after it ends. The congress is to be offered its whole booking, including the gala's two days, and `b` puts it back in line for them. This belongs with the first open question.
3. **Any save by a colleague makes a clearing final.** After one tick at another desk, `u` says "There's nothing to undo." Quitting ends undo too. There's no archive, and the question doesn't warn of this, though rule 12 says that one undo brings everything back.
4. **Undoing the placing of an event drops a call that's owed to it.** Place an event, confirm it and tick it off. Two undos list "Now first in line (was confirmed)." A third removes the event, the call and the phone number without a word, and the client still believes that they're confirmed.
5. **A deleted book can be replaced by an empty one.** Delete the file while it's open, and let a colleague start the program and add a hall before you press `!`. Your screen, which had the last copy, takes their book, and says only "Someone else has changed the book."
