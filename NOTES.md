# Notes

## Open questions for the owner
1. **Should the call list also put whoever is owed the first offer on top?** Here it stays in order of date, and a later client's call says "Offer it first to". Two holds can each come first in a different lane, so one order can't always say it.
2. **Should undo ever ask?** Undoing a sale puts the holds that it bumped back exactly where they stood, even if one that's open again comes before them. Here that isn't counted as putting a hold back, so it asks nothing.

## Rules that must always hold
1. Two confirmed events never share any floor on the same day, setup days included.
2. A hold is called first only if it leads for every room and day that it needs, and I see everyone who stands ahead of it.
3. Confirming or releasing an event never changes the order of the holds that remain in line, or that of the bumped holds among themselves.
4. Nobody jumps the line. A hold joins each lane at the back, and passes another only when I rerank it. A trade never passes a third hold unless I was shown that hold and said yes.
5. Every client whose standing has changed is on my list to call, until I tick them off. A release never takes its own client off that list.
6. A change that the screen shows as made is saved, and never overwrites a colleague's.

## Other rules that a user would notice
- A hall divides into 1 to 26 rooms in a row, lettered from A. A hold takes neighboring rooms of one hall, for 1 to 366 days and 0 to 366 setup days. Other shapes are several holds of one event. Past dates are allowed.
- There are no teardown days. A move-out counts among the event's own days.
- Only an event that's first may be confirmed.
- An event's holds are confirmed all together or not at all, so one that's bumped has to be moved or released first. A hold that's added to a confirmed event is tentative until it's confirmed too.
- An event stands where its worst hold does, and a hold's rank is that of its worst lane.
- A hold can't be placed on floor that's sold, or that its own event already holds.
- A hold is *bumped* when some of its floor is confirmed to another event. It leaves every lane, and stays on the books to be moved or released. It's *open again* once none of its floor is sold, but it never returns by itself, and it returns at the back.
- In each lane, bumped holds keep the order among themselves that they'd have if each had stayed in its place, and the ladder shows them in it.
- When a hold is open again, its call and its sheet say "Offer it first to" each event, even its own, with a hold that's also open again and comes before it in any lane. A change in those names makes no call.
- `b`, a move and an edit ask first if they'd put a bumped hold back in one of its old lanes, where a hold that's open again comes before it. `n` drops the whole move or edit.
- A moved hold keeps its place in the lanes that it stays in. So two holds can each lead somewhere, and then neither is first until they trade ranks.
- A trade applies in every lane where the falling hold is ahead of the rising one. A hold that's in line between them keeps its rank, and the trade asks first, with its event, the rooms and days, and the calls that would follow. Any other trade is made at once, even across a bumped hold's old place.
- A confirmed hold can move, but only onto floor that nobody else is in line for.
- A client is on the call list while a hold's standing, rooms or days differ from what they last heard. A change that's put back before the call needs none. Placing a hold makes no call to its own client.
- If an event is on the call list when any of its holds is released, it stays there until it's ticked off, with its name, client and phone. The call gives the standing, rooms and days that the client last heard for each such hold, and the question before the release shows it. If the event isn't on the list, its client gets no call about the release.
- A released hold takes no floor, and shows only in that call. So does an event with no hold left, and Enter on its call says that there's nothing to show.
- A hall can't be removed or divided again while a hold or a pending call names it. Halls' names differ by more than case.
- Undo goes back through the last 100 changes of this run, including calls that were ticked off, and never past a colleague's change. Nor does it take away a hall or rooms that a call would still have to name. It asks no question, even when it takes back a trade or a sale.
- A tick that's undone may have been a real call. So the call goes back on the list, and if the change before it is undone too, its client is listed to hear that. If that was a release, and the hold is released again, the call gives the standing that they'd heard before it.
- A change is refused if a colleague has saved since the screen was last brought up to date, which doesn't happen while a dialog or a move is open. What was typed for a new event or hall is kept for another try.
- When a colleague's change arrives, the same hold, call, event or hall stays selected, or if that has gone, whichever now has its row. If the selected call or hall has changed or gone, or the selected hold has moved, gone or has another line in its lane, the very next key can't change the book.
- If the file is moved or deleted while it's open, changes are refused until it's back or `!` writes it again. That writes what this screen shows, which may lack a colleague's last change.
- If the disk reports an error once a change is already in the file, the change is shown with a warning, and undo starts afresh.
