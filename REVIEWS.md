# Reviews

## 8 January 2027, at ae6c9c9
I read the source and ran the built program in a terminal. I tried:

- Undo across ticks, sales, releases and clearing, and clearing with events that straddle the date or have a later hold.
- About 140,000 random keys in 120 books, with pastes, both ends of the calendar, days passing and screens down to 1 by 1. Nothing panicked, and no floor was sold twice.
- A file that's cut short, replaced, deleted or reached through a link, three desks saving at once, time zones, and long or wide names.
- 10,000 holds with a weekly tenant and 200 challenges, 300 holds in one lane, and 30 of the largest size. No command took over 3 seconds.

I found two bugs.

### Bug 1. After a tick is undone, its client can drop off the call list without ever being ticked off
**Input.** In a new file, press `s`, and `c` `y` to confirm the gala. Four calls are listed. Press Down and Space, which ticks off the Dental Congress by mistake, and `u`, which puts that call back. Press `u` again to undo the sale. Then press `1` `c` `y` to confirm the gala after all.

**The right answer.** The same four calls, with "Bumped: the space is sold" for the congress. It has gone from 2nd in line to bumped, and its only tick was undone. Rule 5 in NOTES.md keeps a client listed until they're ticked off. An undone tick *may* have been a real call, so it may also have been a slip. The program already allows for that when a deadline is set again, or a hold is released again.

**What it did.** The question and the Calls tab list three calls, and the congress isn't among them, also after a restart. The Events tab shows it as bumped. So a client whose floor is sold is never told, and nothing warns of that.

A promotion is lost in the same way. After `s`, `r` `y`, Space, `u` `u`, then `3`, Home and `r` `y`, the congress is first and nobody is listed.

### Bug 2. Clearing makes a call that offers a client a day that's long past
**Input.** On 8 January 2027, in a new file, press `s`, and `g` to go to 2026-03-10. With `n`, place "Gala 2026" and then "Dentists" in Ballroom A. With `a`, give Dentists a second hold on 2027-03-10. Go back to 2026-03-10, confirm Gala 2026 and tick off both calls. Then press `3`, `o`, Enter and `y`.

**The right answer.** Gala 2026 goes, and nobody needs a call. The ticket says that clearing "is only housekeeping, so it makes no calls". Nothing has changed for Dentists: the gala took place on that floor ten months ago, and their coming hold is untouched. The first open question in NOTES.md has a congress that's still running in mind. Here the hold ended before the date that was given, so there's nothing to offer, however that question is answered.

**What it did.** The question and the Calls tab list Dentists, with "The space they lost is open again. Offer a new place in line." for 10 Mar 2026. If the gala wasn't confirmed, the call is "Now first in line (was 2nd in line)." for that day. A returning client who was behind someone last year gets such a call, mixed in with the real ones.

### For the owner to decide
I saw each of these. They look deliberate, but could hurt.

1. **A call that's owed to a cleared event changes its meaning.** Confirm the sample's gala, tick nothing off, and clear a month later. Its call changes from "Confirmed." to "Released (was first in line).", though the event took place. This is the second open question in NOTES.md.
2. **Clearing can make a running event "open again" on floor that was used.** Confirm the gala, tick off the calls, and clear on the day after it ends. The congress is to be offered its whole booking, including the gala's two days, and `b` puts it back in line for them. This belongs with the first open question.
3. **Any save by a colleague makes a clearing final.** After one tick at another desk, `u` says "There's nothing to undo." Quitting ends undo too. There's no archive, and the question doesn't warn of this, though rule 12 says that one undo brings everything back.
4. **Undoing the placing of an event drops a call that's owed to it.** Place an event, confirm it and tick it off. Two undos list "Now first in line (was confirmed)." A third removes the event, the call and the phone number without a word, and the client still believes that they're confirmed.
5. **A deleted book can be replaced by an empty one.** Delete the file while it's open, and let a colleague start the program and add a hall before you press `!`. Your screen, which had the last copy, takes their book, and says only "Someone else has changed the book."

## 8 January 2027, second review, at a0081ce
The code is as it was for the review above, so its findings stand, and the numbers here go on from it. I read the source and ran the built program in a terminal, looking where that review didn't:

- Several calls to one client that are undone together, changes that are put back by hand, and ways around "Offer it first to".
- Challenges that meet a sale, or a move after the deadline, and a call that's taller than the screen.
- Alt and function keys, pasted tabs and line breaks, Tab in a search, `TERM=dumb` and `NO_COLOR`.
- 150 kills during saves, a hangup, a write that's cut off, and Ctrl-Z in a form while a colleague saves. The file was always whole.
- A folder that's moved or restored, a symbolic link that dangles or is pointed elsewhere, a hard link, and odd file names.
- 5,000 calls waiting, 20 weekly tenants who all challenge, a year-long challenger among 4,000 holds, and 200 halls. Keys averaged 0.7 seconds at worst. A full undo history of 10,000 holds took 340 MB.

I found two bugs.

### Bug 3. After two calls to a client are undone, the book goes by the older one, and a call is lost
**Input.** On 8 January 2027, in a new file:

1. Press `s`, `3`, End and Enter, which selects the confirmed Boat Show, on 15–17 January.
2. Move it a day later with `m`, Right and Enter. Tick off its call with `2` and Space.
3. Move it back with `1`, `m`, Left and Enter. Tick off that call with `2` and Space.
4. Press `u` four times, as you would to reach an earlier change.
5. Move it a day later again, with `1`, `m`, Right and Enter, and press `2`.

**The right answer.** The Boat Show is listed, for 16–18 January, "Moved from" 15–17 January. Its client last heard 15–17, whether both ticks were real calls or both were slips. NOTES.md lists a client while a hold's days differ from what they last heard. Unlike bug 1, this needs no tick by mistake.

**What it did.** "Nobody needs a call.", also after a restart. So a confirmed client expects days that are no longer theirs. After step 4 the list shows "Moved from" 16–18 January, which is what the first call said and the second took back.

A standing is lost in the same way. After `s`, Right and Down, press `+` and tick off both calls, then `-` and tick off both. Undo six times, and press `+` again. The gala drops from first to 2nd, and nobody is listed.

### Bug 4. Alt-B in a form throws away what's typed, and can put a bumped hold back in line
**Input.** In a new file, press `s`, `c` `y`, `3`, `r` `y`, `3`, Down and Enter. The Dental Congress is selected, and is open again. Press `e` and Tab, and type " Jr" after the client's name. Then press Alt-B, the usual key for going back a word in a terminal.

**The right answer.** The form stays open with what was typed, and the book is unchanged. The user pressed neither Enter nor Esc.

**What it did.** The form closed and the typing was lost. The congress was put back in line, 3rd, and that was saved without a question. The status line does say so, and `u` takes it back. Alt-Backspace also closes a form and loses what's typed.

### For the owner to decide
I saw each of these. They look deliberate or are unlikely, but could hurt.

6. **Putting a change back by hand drops a call whose tick was undone.** Let the wedding challenge, make both calls and tick them off, undo the two ticks, and withdraw the challenge. Nobody is listed, though both clients think that they must sign or release. A third `u` in place of the withdrawal is meant to list them. A trade that's reversed with `-` loses its calls too.
7. **A sale can end a challenge, and so its shield, without a word.** Let the Job Fair challenge, and then the congress, tick off both calls, and confirm the gala. That bumps the congress's ballroom hold and ends its challenge, but neither the question nor its call says so. It can't sign or challenge until that hold is moved or released, and its Exhibit Hall hold can lapse once the first deadline has passed.
8. **`a` gets around "Offer it first to".** On a hold that's open again but second in turn, `b` asks first. `a` and Enter give its event a new hold on the same floor at once, which is first and can be confirmed.
9. **A call can give a deadline that has already passed.** Move an overdue challenger so that it's behind someone new. On 8 January that client's call said "Challenged: sign or release by 1 Jan 2027." Their hold can't lapse by it, but the call doesn't say so.
10. **A tick counts a deadline as told even if it was never on the screen.** A call about 14 confirmed dates and one on notice has its deadline below the bottom of 24 rows. Down and Page Down don't reach it, and only a scroll bar and the hint for `i` suggest that there's more. Space makes the client "told in time".
11. **A hard link splits the book at the first save.** Two desks that opened it by its two names confirmed the gala and the congress on the same floor, with no warning. Symbolic links are fine.
