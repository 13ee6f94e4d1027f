# Exhibit Hall Hold Ladder

This is a full-screen terminal program for the manager of a convention center. Several clients often want the same rooms on the same days, and a ballroom may be held whole by one while its thirds are held by others. The program shows who is really first in line, and whom to call when that changes.

## The words that it uses
- A **hall** divides into rooms, which are lettered from A.
- A **hold** is a client's tentative claim on some rooms of a hall, for some days and any setup days before them. A client's **event** can have several holds.
- A **lane** is one room on one day. The holds that need it stand in line there, and a new hold joins at the back. The **ladder** is the calendar that shows those lines.
- A hold is **first** only if it leads in every lane that it needs.
- You **confirm** an event when its client signs, which sells it that floor. You **release** an event or a hold when its client gives it up.
- A hold is **bumped** when some of its floor is sold to another event. It leaves every line, and waits to be moved or released. If none of its floor is sold any more, it's **open again**.
- A hold's **standing** is its rank in its worst lane, or that it's confirmed, bumped or open again.
- When a hold changes, its client goes on your list of **calls**. A **tick** records that you've made the call.
- The **book** is all of this, and is kept in one file.

## From an empty book to the calls
Build the program, and start it on a file that doesn't exist yet.

    stet build
    tmp/main center.json

This example works on any day, since it names its own date and past dates are allowed.

1. Add a hall with three rooms. Press `n`, type `Ballroom`, press Tab, type `3` and press Enter.
2. Go to a day on the ladder. Press `1` and `g`, type `2027-06-10` and press Enter.
3. Hold room A for a gala. Press `n`, type `Gala`, `Ines` and `555-0101` with Tab between them, and press Enter.
4. Hold the whole ballroom for an expo. Press `n`, and type `Expo`, `Tom` and `555-0102` in the same way. Press Tab twice to reach Rooms, Ctrl-U to blank it, and Enter.
5. Hold room C for a fair. Press Down twice and `n`, type `Fair`, `Mira` and `555-0103` in the same way, and press Enter.

The ladder's column for that day now looks like this.

            Th 10
    Ballroom
     A 1st  ★Gala
       2nd  ○Expo
     B 1st  ○Expo
     C 1st  ○Expo
    ›  2nd  ○Fair

The expo leads in rooms B and C, but it isn't first, because the gala is ahead of it in room A. `★` is first, `○` is behind someone, `■` is confirmed, `×` is bumped, and `░` is a setup day.

6. Confirm the gala. Press `3` for the list of events, where it's selected, and then `c` and `y`.

That bumps the expo, which lets the fair move up. The program shows the three calls to make.

    Gala · Ines · 555-0101
      ■ Confirmed.
        Ballroom A, 10 Jun 2027
    Expo · Tom · 555-0102
      × Bumped: the space is sold. Offer another.
        Ballroom A-C, 10 Jun 2027
    Fair · Mira · 555-0103
      ★ Now first in line (was 2nd in line).
        Ballroom C, 10 Jun 2027

7. Press Space after each call to tick it off, and `q` to quit. Each change was saved as you made it.

`?` lists the keys, and so does a table below. For a fuller book to try, start on another new file and press `s`. That sample's dates depend on the day, as its events fall in the two weeks from today.

## Challenges
A client who is ready to sign, but is behind someone, can **challenge**. The holds ahead are then **on notice**, marked `!`, and their clients must sign or release by a deadline. A client was **told in time** if you ticked off that call on or before the deadline. Once it has passed, you can let those clients' holds **lapse**, which releases them. Nothing lapses by itself.

Challenges have two limits.

- A sale that bumps a challenger ends its challenge, and no call says so.
- A client who comes on notice late may be given a deadline that has passed. Their hold can't lapse by it.

## Calls and undo
One call covers all of an event's holds that have changed. Those with a deadline to meet come first, from the earliest. A tick covers the whole call, even a part that's below the screen, so read a long one with `i`.

The book can't know whether a tick that you undo was a real call. So its client stays listed until you tick them off again, and the call says how things stand now. The one limit is that undoing the placing of a hold drops the call about it.

When a sale falls through, the holds that it bumped are owed an offer in their old order. The call about a later one says "Offer it first to", and names the earlier ones. Putting it back out of turn asks first, but a new hold, even one made by `a`, doesn't ask about that.

## Clearing
**Clearing** takes the events whose holds all ended before a date out of the book, in one step. It keeps no archive. Undo brings them back, but clearing is final once you quit or a colleague saves.

Clearing makes a call only if it changes the deadline of a hold that stays, or promotes one that runs to your date or later. A hold that's bumped or has ended may show a new standing, with no call.

A call that you already owed stays until you tick it off. If its event was cleared, it says "Over and cleared". If it's about a bumped hold, it says "open again" once the sale is cleared, even for days that are past.

## Sharing the file
Several people on one machine can have the file open. They see each other's changes within two seconds, or once their dialog closes. Sharing has two limits.

- A hard link splits the book at the first save, so two desks could sell the same floor.
- If the file is deleted and a colleague starts a new one, that replaces the book on your screen.

## The keys
| Key | What it does |
|-|-|
| `1` to `5` | The ladder, the calls to make (Space ticks one off), the events (`/` searches), the halls and the challenges |
| Arrows, Page Up, Page Down, `t`, `g` | Move by a day, a rank or a week, go to today, or go to a date |
| Enter | Show the event's sheet, which has its holds and everyone ahead of each |
| `i` | In the list of calls, events or challenges, show the whole of this one |
| `n`, `a`, `e` | Place a hold for a new event, add one to this event, or edit this one |
| `m` | Move the hold, and see where it would stand. Arrows slide it. `w`, `d` and `s` add a room, a day and a setup day, and their capitals take one away |
| `+`, `-` | Trade ranks with the hold above or below. It asks first if that would pass a third hold in another lane |
| `c`, `r`, `x` | Confirm the event, release it, or release just this hold |
| `h` | Challenge those ahead of this event, or change its deadline |
| `l`, `w` | In the list of challenges, let the holds that missed the deadline lapse, or withdraw the challenge |
| `b` | Put a bumped hold back in line. Like `m` and `e`, it asks first if another is owed the first offer |
| `o` | In the list of events, clear out those whose holds all ended before a date. It names them and asks first |
| `u`, `q` | Undo, or quit |
| `!` | Write the file again, if it was deleted while you had it open |

The up and down arrows, Page Up and Page Down scroll a question or a sheet that's taller than the screen.

While you type, Alt-B, Alt-F, Alt-Left and Alt-Right move by a word, and Alt-D and Alt-Backspace cut one. Otherwise an Alt key does nothing. A terminal sends Alt as Esc, so a key that arrives within 50 ms of Esc is taken as an Alt key.

## What's proved
`stet prove --thorough` proves the three rules of SPEC.md, for every book and every change.

1. **Confirmed events never share any floor on the same day, including setup days.** A file is checked as it's read, and is refused if it breaks this.
2. **A hold is called first only if it leads for every room and day that it needs.**
3. **Promotion preserves the order of the remaining holds.** Confirming or releasing leaves them in their order in every lane.

The proofs are about the book's answers. That the screen draws those answers is only tested. Nor do they rule out a panic, as overflow and lookups by id are checked while the program runs.

These finer rules are proved too.

### The ladder
These claims are in src/floor.stet, src/ladder.stet and src/ladder/. They also cover a ladder that's read from a file, which is refused if it breaks the first of them.

- A confirmed hold shares no room on any day, setup days included, with another that's confirmed or in line. No two holds tie for a rank.
- A hold is called first exactly when it's tentative and leads for every room and day that it needs. The list of holds ahead of it is complete, and has no others.
- Any other hold in line has the rank of its worst lane. A bumped hold is "open again" exactly when none of its floor is sold.
- An event can be confirmed exactly when it has holds left to confirm, and all of those are first. Only holds that overlap it are bumped.
- When an event is confirmed or released, no other event's hold stops being first.
- A lane's bumped holds are listed in the order of their old places. Those that are owed an offer before one of them are exactly the holds that are open again and come before it on that floor.
- A new or moved hold is last in each lane that it joins, and keeps its place in each that it stays in. A trade of ranks swaps just those two holds.

### Every change to the book
These claims are in src/book.stet, src/calls.stet and their folders. Undo doesn't count as a change here, and has its own rules below. What a client "last heard" is what the book has noted. After an undo that may come from a tick that was a slip, and after a clearing it may be a new standing that made no call.

- Nobody passes a hold that stays in its lane, except by a trade of ranks. That puts the rising hold ahead of the falling one wherever they meet, and alters no other hold, though they may pass one that's between them.
- Bumped holds keep their order among themselves in every lane, as they're bumped and for as long as they stay so.
- A hold is released, moved or confirmed exactly when the change asks for that. None appears that wasn't asked for. One is bumped only when an event that overlaps it is confirmed, and is back in line exactly when it's moved or put back.
- A new event is refused exactly when some of its floor is sold, and otherwise gets its hold. An event's name, client and phone number change only when it's edited.
- When a hold's standing, rooms, days or deadline change, its event is on the call list until it's ticked off, or the hold is again as its client last heard. The one exception is under Clearing. A tick clears just that event.
- Once undo has noted that a client's tick was undone, no change takes them off the list but another tick, even if their hold is put back, released or cleared.
- No change makes a call with nothing new to say about a hold that's on the ladder, except to repeat a deadline that no tick has on record, or to keep a client listed whose tick was undone.
- A released hold goes on the call list exactly if it lapsed or its event was on it, with what its client last heard, and stays until that event is ticked off. It's marked as cleared exactly if clearing took it. The event keeps its name, client and phone number.
- A change that names the book's own rooms and events leaves its halls, events, holds and calls matching up, as a file's have to.

### Challenges and lapses
These claims are in src/ladder/challenges.stet, and in src/book.stet, src/calls.stet and their folders. They go by the date that each change is given as today.

- A challenge can be opened exactly when its event is behind someone and has no bumped hold. It stays, with the deadline last given, until it's withdrawn or the event has a bumped hold or no tentative one. Opening, changing or withdrawing it alters no hold.
- A hold has a deadline exactly while it's ahead of a challenger's hold, and that's the earliest of those challenges'.
- A lapse releases exactly the holds that are ahead of the challenger, whose client was told in time and whose event has no challenge, and only once the deadline has passed. It's refused exactly when there are none. The rest keep their order.
- No hold lapses on or before the deadline that its client is on record as having heard, or if they first heard it after that day. Each that lapses is on the call list, with that deadline.
- That record changes only when a call about the hold is ticked off. Undo adds nothing to the record of the book that it brings back, and strikes out a deadline if a tick that it has kept said otherwise.
- If each client on notice is on record as having heard their deadline or is on the call list, that's still so after any change or undo.

### Clearing and its question
These claims are in src/book/clearing.stet, src/book.stet and src/app/.

- Clearing takes off the ladder exactly the events whose holds all ended before the date, and is refused exactly when there are none. The halls stay.
- An event that needs any floor on or after that date keeps every hold, and its name, client and phone number.
- The holds that stay keep their rooms, days and order. Their standing or deadline can change, even on days that are past.
- If a hold that stays is bumped or ended before the date, and isn't on the call list, clearing lists it exactly if its deadline changes. For any other hold that stays, the usual rule for calls holds.
- Unless a call was already owed to it, a cleared event leaves the book with its challenge, and gets no call.
- Its question is for just that clearing, with a date of today or earlier, and names every event that goes. While a question is open, the check for a colleague's changes alters nothing.
- The book from just before it is kept as the next step to undo. That `u` then succeeds is only tested.

### An event
These claims are in src/book.stet and src/details.stet.

- An event stands where its worst hold does, and is first exactly when it can be confirmed.
- The list for "Ahead of it" has exactly the events that are ahead of any of its holds, or have bought floor that one was bumped from. The lines of its sheet name each of them.

### Asking, saving and undo
These claims are in src/app/, src/book_file.stet and src/main.stet.

- The question before a confirmation, a release or a withdrawal holds just that change, for the event or the hold that it was given.
- A trade that would pass a third hold in line, or a return ahead of a hold that's owed an offer, is never made at once.
- The question before a trade holds just that trade, and its lines name the event of every hold between the two. A yes that succeeds makes just the changes that its question holds.
- A change or an undo is reported as made only if the book that's then shown was given to a save that succeeded. A change that fails leaves the book as it was, or shows one just read from the file.
- An undo that's reported as made brings back the earlier book, and everyone who was on its call list.
- It also lists and notes each client in the undone ticks that it has kept, if that book has their hold. That it keeps them all is only tested. Undoing the placing of a hold drops any call about it.
- Only that save writes files. It refuses if the file that it remembers has gone or has other bytes, and reading a colleague's change leaves nothing to undo.

## What's only tested
`stet test --thorough --scripts` runs the tests. They cover these things, which no proof does.

- The screen, the keys and the forms, which is to say that the book is given what you typed or selected, and that its answers are what's drawn. That includes the words of a call and the order of its holds, the names after "Offer it first to", the rooms and days in a question, that only `y` says yes, scrolling, the order of the lists and the search.
- Today's date, that a deadline is today or later, the questions before a challenge and a lapse, the `!` marks, the deadlines on a sheet, and the list of challenges with its count.
- That `o` opens its question for the date that you typed, and that question's count, standings and order.
- Which earlier books and which ticks undo keeps, which calls a question shows, and that a trade or a return opens a question exactly when it would pass someone over. src/workdays.tests checks these and the main keys and screens against a paper diary, on generated steps in two halls and at two desks.
- That no Alt key changes the book, closes a form or quits (src/alt_keys.tests and src/main.tests).
- That a colleague's change doesn't turn your next key on another hold, call or hall (src/colleagues.tests).
- That a save remembers the right bytes, reaches the disk and reads back the same, with a full or failing disk, a power cut, a damaged file and colleagues who save at once.
- That files from earlier versions open and give the same calls (src/old_files.tests and src/book_file.tests).
- That the main commands work on 10,000 holds, and on holds of the largest size (test/large.py).
