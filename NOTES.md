# Notes

## Open questions for the owner
1. **What becomes of a hold when its space is confirmed to someone else?** Here it's *bumped*: it leaves every lane, which promotes whoever was behind it, and stays on the books to be moved or released. If the sale falls through, its client goes on the call list, but it doesn't return by itself, and it returns at the back. Giving it its old place would demote clients who have since been told that they're first.
2. **May an event that isn't first be confirmed?** Here it may not. The manager moves it up the ranks first, on purpose.
3. **Are there teardown days?** The spec has only setup days, so count a move-out among the event's own days.

## Rules that must always hold
1. Two confirmed events never share any floor on the same day, setup days included.
2. A hold is called first only if it leads for every room and day that it needs, and I see everyone who stands ahead of it.
3. Confirming or releasing an event never reorders the holds that remain.
4. Nobody jumps the line. A hold joins each lane at the back, and passes another only when I rerank it.
5. Every client whose standing has changed is on my list to call, until I tick them off.
6. A change that the screen shows as made is saved, and never overwrites a colleague's.
