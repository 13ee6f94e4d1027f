# Notes

## Open questions for the owner
1. **Should a call that I already owe about a bumped hold keep its words, when the sale is cleared?** The ticket says that such calls "are as before", which I took to mean that they work as they did. So the call gives the hold's new standing, "The space they lost is open again. Offer a new place in line.", even if those days are past. The other way is to go on saying "Bumped".

## Rules that must always hold
1. Two confirmed events never share any floor on the same day, setup days included.
2. A hold is called first only if it leads for every room and day that it needs, and I see everyone who stands ahead of it.
3. Confirming or releasing an event never changes the order of the holds that remain in line, or that of the bumped holds among themselves.
4. Nobody jumps the line. A hold joins each lane at the back, and passes another only when I rerank it. A trade never passes a third hold unless I was shown that hold and said yes.
5. Every client whose standing has changed is on my list to call, until I tick them off, with the one exception in rule 15. A release never takes its own client off that list.
6. A change that the screen shows as made is saved, and never overwrites a colleague's.
7. No hold lapses unless it's ahead of the challenger, its deadline has passed, and its client was told in time.
8. Every client whose deadline is set, changed or lifted, or whose hold lapses, is on my list to call until I tick them off.
9. A challenge never changes the order of the holds that remain.
10. An event with a hold on or after the date that I give is never cleared, and loses no hold.
11. No event is cleared unless the question named it and I said yes.
12. One undo brings back every cleared event, with each hold in its old places.
13. A client whose tick I undo stays listed until I tick them off again, unless I undo the placing of their hold.
14. No Alt key changes the book, closes a form or quits.
15. Clearing makes no new call about a hold that's bumped or ended before my date, unless its deadline changes.

## Other rules that a user would notice
- A hall divides into 1 to 26 rooms in a row, lettered from A. A hold takes neighboring rooms of one hall, for 1 to 366 days and 0 to 366 setup days. Other shapes are several holds of one event. Past dates are allowed.
- There are no teardown days. A move-out counts among the event's own days.
- Only an event that's first may be confirmed.
- An event's holds are confirmed all together or not at all, so one that's bumped has to be moved or released first. A hold that's added to a confirmed event is tentative until it's confirmed too.
- An event stands where its worst hold does, and a hold's rank is that of its worst lane.
- A hold can't be placed on floor that's sold, or that its own event already holds.
- A hold is *bumped* when some of its floor is confirmed to another event. It leaves every lane, and stays on the books to be moved or released. It's *open again* once none of its floor is sold, but it never returns by itself, and it returns at the back.
- In each lane, bumped holds keep the order among themselves that they'd have if each had stayed in its place, and the ladder shows them in it.
- When a hold is open again, its call and its sheet say "Offer it first to" each event, even its own, with a hold that's also open again and comes before it in any lane. A change in those names makes no call.
- `b`, a move and an edit ask first if they'd put a bumped hold back in one of its old lanes, where a hold that's open again comes before it. `n` drops the whole move or edit.
- A moved hold keeps its place in the lanes that it stays in. So two holds can each lead somewhere, and then neither is first until they trade ranks.
- A trade applies in every lane where the falling hold is ahead of the rising one. A hold that's in line between them keeps its rank, and the trade asks first, with its event, the rooms and days, and the calls that would follow. Any other trade is made at once, even across a bumped hold's old place.
- A confirmed hold can move, but only onto floor that nobody else is in line for.
- A client is on the call list while a hold's standing, rooms, days or deadline differ from what they last heard. A change that's put back before the call needs none, unless their tick was undone. Placing a hold makes no call to its own client.
- Calls that give a deadline to meet come first, earliest first. Otherwise they're in order of date, whoever is owed the first offer. The holds within a call are in that order too, and those that have left the ladder come last.
- If an event is on the call list when any of its holds is released, it stays there until it's ticked off, with its name, client and phone. The call gives the standing, rooms and days that the client last heard for each such hold, and the question before the release shows it. If the event isn't on the list, its client gets no call about the release, unless the hold has lapsed.
- A released hold takes no floor, and shows only in that call. So does an event with no hold left, and Enter on its call says that there's nothing to show.
- A hall can't be removed or divided again while a hold or a pending call names it. Halls' names differ by more than case.
- Undo goes back through the last 100 changes of this run, including calls that were ticked off, and never past a colleague's change. Nor does it take away a hall or rooms that a call may still have to name. It never asks, even when it takes back a trade or a sale.
- A tick that's undone may have been a real call or a slip, so its client may believe what it said or what they'd heard before. Their call says how things stand now, and corrects either: it gives a standing that "was", a "Moved from" or "No longer challenged." if any of those beliefs calls for one. If the tick told of a release that's then undone, and the hold is released again, the call gives the standing that they'd heard before it.
- A change is refused if a colleague has saved since the screen was last brought up to date, which doesn't happen while a dialog or a move is open. What was typed for a new event or hall is kept for another try.
- When a colleague's change arrives, the same hold, call, event, hall or challenge stays selected, or if that has gone, whichever now has its row. If the selected call or hall has changed or gone, or the selected hold has moved, gone or has another line in its lane, the very next key can't change the book. An Alt key doesn't count as that key, or clear a message.
- If the file is moved or deleted while it's open, changes are refused until it's back or `!` writes it again. That writes what this screen shows, which may lack a colleague's last change.
- If the disk reports an error once a change is already in the file, the change is shown with a warning, and undo starts afresh.

### Challenges
- An event may challenge if it's behind someone and has no bumped hold, even one that's open again. The deadline is today or later, also when I say yes, and three days from now is offered. The question names each event that's ahead, with the rooms and days where it is, and shows the calls.
- An event has one challenge at most. While that's open, `h` changes its deadline, even if nobody is ahead.
- A challenge stays open until its event is confirmed, has a hold bumped or has no tentative hold left, or I withdraw it. Only undo brings it back.
- A hold is *on notice* exactly while it's ahead of any hold of a challenger, even if it got there later. Under several challenges, its deadline is the earliest.
- A call about a hold on notice says "Challenged: sign or release by 8 Jan 2027.", and doesn't name the challenger. If that hold isn't first, it adds "To sign, they must challenge those ahead." If a notice that the client heard of ends and the hold remains, even as confirmed or bumped, it says "No longer challenged."
- An event's sheet gives its own challenge, and the deadline and the challengers of each hold on notice.
- A client was *told in time* if they heard the hold's present deadline in a call that was ticked off on or before that day, and haven't heard otherwise since. A later call that repeats the deadline changes nothing.
- An undone tick never makes a client told in time.
- An undone tick does count as hearing otherwise, if it gave another deadline, lifted the notice or told of a release.
- Nothing lapses by itself. From the day after a challenge's deadline, `l` releases each hold ahead of the challenger whose client was told in time, unless that hold's event has an open challenge of its own, even one that's won or overdue. Those events keep their other holds, and the challenge stays open.
- `l` asks first, with who goes, who stays and why, and the calls. If nothing can lapse, it's refused with the reason. It's one step to undo.
- Each lapsed hold gets a release call, which adds "Missed the deadline of 8 Jan 2027." with that hold's own deadline.
- Challenges are listed by deadline. Each is "won" if nobody is ahead, and otherwise "2 days left", "due today" or "overdue". Under it is each hold ahead, with its event, client, phone, rooms, days and whether they were told in time. The tab's title counts those that are overdue, and keeps up when midnight passes.
- The tabs fit 80 columns. The program's name is beside them only on a wider screen.

### Clearing
- `o` asks for a date, today or earlier, and offers today. It clears each event whose holds all ended before that date, whatever their standing and whatever the search shows, along with its challenge. The halls stay.
- The question counts the events, and names each with its standing, in the order of the Events tab. If there are none, the date is refused with the reason, and I can type another.
- Clearing makes no call to a cleared event. For a call that's already owed to one, it counts as a release, but each hold that it takes reads "Over and cleared (was first in line).", with the standing that the client last heard. A hold that was released or lapsed earlier keeps its words. If that call is ticked off and the clearing is undone, the next call's "was" is "over and cleared".
- A hold that stays may show a new standing. If that makes no call, its client is taken to know it, so a later call starts from there. A hold that's already on the call list is treated as after any other change.
- An event with no hold left, which shows only in its call, isn't counted or cleared.
