# Notes

## Rules that must always hold
1. Two confirmed events never share any floor on the same day, setup days included.
2. A hold is called first only if it leads for every room and day that it needs, and I see everyone who stands ahead of it.
3. Confirming, releasing or challenging never changes the order of the holds that remain in line, or that of the bumped holds among themselves.
4. Nobody jumps the line. A hold joins each lane at the back, and passes another only when I rerank it. A trade never passes a third hold unless I was shown that hold and said yes.
5. Every client whose standing has changed, whose deadline is set, changed or lifted, or whose hold lapses is on my list to call until I tick them off. The one exception is that clearing makes no new call about a hold that's bumped or ended before my date, unless its deadline changes. A release never takes its own client off that list.
6. A tick that I undo may have been a real call or a slip, so its client may believe what it said or what they'd heard before.
   - They stay listed until I tick them off again, whatever is changed or put back, unless I undo the placing of their hold.
   - Their call corrects either belief, with a standing that "was", a "Moved from" or "No longer challenged." as needed. If the tick told of a release or a clearing that's then undone, that "was" is "released" or "over and cleared". If the hold is then released again, the call gives the standing that they'd heard before.
   - The tick never makes them told in time. It does count as hearing otherwise, if it gave another deadline, lifted the notice or told of a release.
7. A change that the screen shows as made is saved, and never overwrites a colleague's.
8. No hold lapses unless it's ahead of the challenger, its deadline has passed, and its client was told in time.
9. No event is cleared unless the question named it and I said yes. One with a hold on or after my date is never cleared, and loses no hold.
10. One undo brings back every cleared event, with each hold in its old places.
11. No Alt key changes the book, closes a form or quits.

## Other rules that a user would notice

### Halls and holds
- A hall divides into 1 to 26 rooms in a row. A hold takes neighboring rooms of one hall, for 1 to 366 days, which include any move-out, and 0 to 366 setup days. Other shapes are several holds of one event.
- A hall can't be removed or divided again while a hold or a pending call names it. Halls' names differ by more than case.
- A hold can't be placed on floor that's sold, or that its own event already holds.
- An event's holds are confirmed all together or not at all, so one that's bumped has to be moved or released first. A hold that's added to a confirmed event is tentative until it's confirmed too.
- After a move, two holds can each lead somewhere, and then neither is first until they trade ranks.
- A trade applies in every lane where the falling hold is ahead of the rising one. A hold that's in line between them keeps its rank, and the trade asks first, with its event, the rooms and days, and the calls that would follow. Any other trade is made at once, even across a bumped hold's old place.
- A confirmed hold can move, but only onto floor that nobody else is in line for.

### Bumped holds
- A hold that's open again never returns by itself, and it returns at the back.
- The ladder shows a lane's bumped holds in the order that they'd have if each had stayed in its place.
- When a hold is open again, its call and its sheet say "Offer it first to" each event, even its own, with a hold that's also open again and comes before it in any lane. A change in those names makes no call.
- `b`, a move and an edit ask first if they'd put a bumped hold back in one of its old lanes, where a hold that's open again comes before it. `n` drops the whole move or edit.

### Calls
- A change that's put back before its call needs none. Placing a hold makes no call to its own client.
- Calls that give a deadline to meet come first, earliest first. Otherwise they're in order of date. The holds within a call are in that order too, and those that have left the ladder come last.
- The call about a released hold gives the standing, rooms and days that its client last heard, and the question before the release shows it. If the event wasn't on the list, there's no such call, unless the hold has lapsed.
- A released hold takes no floor, and shows only in that call. So does an event with no hold left, and Enter on its call says that there's nothing to show.

### Challenges
- An event can't challenge while it has a bumped hold, even one that's open again. The deadline is today or later, also when I say yes, and three days from now is offered. The question names each event that's ahead, with the rooms and days where it is, and shows the calls.
- An event has one challenge at most. While that's open, `h` changes its deadline, even if nobody is ahead. Once it has ended, only undo brings it back.
- A call about a hold on notice says "Challenged: sign or release by 8 Jan 2027.", and doesn't name the challenger. If that hold isn't first, it adds "To sign, they must challenge those ahead." If a notice that the client heard of ends and the hold remains, even as confirmed or bumped, it says "No longer challenged."
- An event's sheet gives its own challenge, and the deadline and the challengers of each hold on notice.
- A client counts as told in time only of the hold's present deadline, and only until they hear otherwise. A later call that repeats the deadline changes nothing.
- From the day after a challenge's deadline, `l` releases each hold ahead of the challenger whose client was told in time, unless that hold's event has an open challenge of its own, even one that's won or overdue. Those events keep their other holds, and the challenge stays open.
- `l` asks first, with who goes, who stays and why, and the calls. If nothing can lapse, it's refused with the reason. It's one step to undo.
- Each lapsed hold gets a release call, which adds "Missed the deadline of 8 Jan 2027." with that hold's own deadline.
- Challenges are listed by deadline. Each is "won" if nobody is ahead, and otherwise "2 days left", "due today" or "overdue". Under it is each hold ahead, with its event, client, phone, rooms, days and whether they were told in time. The tab's title counts those that are overdue, and keeps up when midnight passes.

### Clearing
- `o` asks for a date, today or earlier, and offers today. An event's standing and the search make no difference to whether it's cleared, and its challenge goes with it.
- The question counts the events, and names each with its standing, in the order of the Events tab. If there are none, the date is refused with the reason, and I can type another.
- In a call that's already owed, clearing counts as a release, but each hold that it takes reads "Over and cleared (was first in line).", with the standing that the client last heard.
- If a hold's new standing makes no call, its client is taken to know it, so a later call starts from there.
- An event with no hold left, which shows only in its call, isn't counted or cleared.

### Undo, colleagues and the screen
- Undo goes back through the last 100 changes of this run, including calls that were ticked off, and never past a colleague's change. Nor does it take away a hall or rooms that a call may still have to name. It never asks, even when it takes back a trade or a sale.
- A change is refused if a colleague has saved since the screen was last brought up to date, which doesn't happen while a dialog or a move is open. What was typed for a new event or hall is kept for another try.
- When a colleague's change arrives, the same hold, call, event, hall or challenge stays selected, or if that has gone, whichever now has its row. If the selected call or hall has changed or gone, or the selected hold has moved, gone or has another line in its lane, the very next key can't change the book. An Alt key doesn't count as that key, or clear a message.
- If the file is moved or deleted while it's open, changes are refused until it's back or `!` writes it again. That writes what this screen shows, which may lack a colleague's last change.
- If the disk reports an error once a change is already in the file, the change is shown with a warning, and undo starts afresh.
- The tabs fit 80 columns. The program's name is beside them only on a wider screen.
