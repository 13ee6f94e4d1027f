// Several people have the file open. A colleague's change can arrive at any time, even between my
// choosing something and my pressing a key.
import system { FakeDisk }
import ./app { App, StatusMessage }
import ./book { Book, Event, Hall }
import ./desk { Desk, clear, desk_with, down, escape, right, saved }
import ./ladder { EventId, HoldId }
import ./samples { booking, lane, three_events }

with Fs, Disk, FileInfo, FileControl = FakeDisk.new()

test "a colleague's change appears by itself, and can't be undone from here" {
  var mine = desk_with(three_events()), theirs = Desk.new()
  mine.press("-+")
  theirs.catch_up()
  theirs.press("-")
  expect mine.catch_up().contains("○ 2nd in line  Ballroom A, 11 Jan")
  expect mine.press("u").contains("nothing to undo")
}

test "a change to a book that's out of date is refused" {
  var mine = desk_with(three_events()), theirs = Desk.new()
  theirs.press("-")
  expect mine.press("-").contains("Not saved, as someone else")
  expect saved() == theirs.state.book.value and mine.state.book.value == saved()
}

test "two people can't sell the same floor at once" {
  var mine = desk_with(three_events()), theirs = Desk.new()
  mine.press("c")
  theirs.press("{down}+cy")
  expect mine.catch_up().contains("Confirm Gala?")
  expect mine.press("y").contains("Not saved")
  expect saved().standing_of(EventId(1)) == :bumped
    and saved().standing_of(EventId(2)) == :confirmed
}

test "undo can't wipe out a colleague's change that hasn't been shown yet" {
  var mine = desk_with(three_events())
  mine.press("-")
  var theirs = Desk.new()
  theirs.press("cy")
  expect mine.press("u").contains("Not saved") and saved() == theirs.state.book.value
  expect mine.press("u").contains("nothing to undo")
}

test "what's typed for a new event survives a colleague's change" {
  var mine = desk_with(three_events()), theirs = Desk.new()
  mine.press("nWedding")
  theirs.press("-")
  expect mine.press("\r").contains("Not saved")
  expect mine.press("\r").contains("Placed a hold for Wedding.")
  expect saved().ladder.line(lane("A", 10)) == [HoldId(2), HoldId(1), HoldId(4)]
}

test "the client on the phone stays selected while a colleague ticks off another" {
  var mine = desk_with(three_events().after(:confirm(EventId(1)))), theirs = Desk.new()
  mine.press("2{down}")
  theirs.press("2 ")
  expect mine.catch_up().contains("Calls (2)")
  mine.press(" ")
  expect saved().events_to_call() == [EventId(3)]
}

test "a tick that's refused as out of date is tried again on the same client" {
  var mine = desk_with(three_events().after(:confirm(EventId(1)))), theirs = Desk.new()
  theirs.press("2 ")
  expect mine.press("2{down} ").contains("Not saved")
  expect mine.press(" ").contains("Ticked off the call about Expo.")
}

test "an event or a hall stays selected when a colleague removes one above it" {
  var mine = desk_with(three_events())
  mine.press("4nEast\t1\rnWest\t1\rnNorth\t1\r{down}{down}3{down}")
  var theirs = Desk.new()
  theirs.press("ry4{down}x")
  expect not mine.catch_up().contains("Gala")
  expect mine.press("r").contains("Release the event Expo")
  expect mine.press("n4x").contains("Removed West.")
}

// The ballroom lies between halls that nobody holds. Gala, Expo and Chess each need a call.
fn two_desks() -> (Desk, Desk) {
  var book = Book.new()
  for hall in [
    Hall { name: "East", rooms: 1 },
    Hall { name: "Ballroom", rooms: 3 },
    Hall { name: "West", rooms: 1 },
    Hall { name: "North", rooms: 1 },
  ] {
    book = book.after(:add_hall(hall))
  }

  for (name, rooms) in [("Fair", "A-C"), ("Gala", "A"), ("Expo", "A-C"), ("Chess", "B")] {
    book = book.after(:add_event(Event { name }, booking(rooms, 10, 1, hall: 2)))
  }

  (desk_with(book.after(:release(EventId(1)))), Desk.new())
}

test "the cursor stays on its hold when a colleague removes a hall above it" {
  var (mine, theirs) = two_desks()
  mine.press(down)
  theirs.press("4x")
  mine.catch_up()
  expect mine.press("-").contains("Expo went ahead of Gala.")
}

test "Space doesn't tick off the next client when a colleague has ticked off mine" {
  var (mine, theirs) = two_desks()
  mine.press("2")
  theirs.press("2 ")
  mine.catch_up()

  // An Alt key does nothing, so it isn't the key that's refused.
  mine.press("{each("", "\x1bb", "\x1bq")} ")
  expect saved().events_to_call() == [EventId(3), EventId(4)]
}

test "Space doesn't tick off news that arrived while I was on the phone" {
  var (mine, theirs) = two_desks()
  expect mine.press("2i").contains("Now first in line")
  expect theirs.press("{down}{down}+cy").contains("Confirmed Expo.")
  mine.press(escape)
  mine.catch_up()
  expect mine.press(" ").contains("changed what you had selected")
  expect saved().events_to_call().has(EventId(2))
  expect mine.press(" ").contains("Ticked off the call about Gala.")
}

// The keys that can change the book without asking a question.
table Shortcut | tab: Str | key: Str {
  raise        | "1"      | "+"
  lower        | "1"      | "-"
  put_back     | "1"      | "b"
  tick_off     | "2"      | " "
  remove_hall  | "4"      | "x"
}

fn press_and_agree(edit desk: Desk, keys: Str) {
  desk.press(keys)
  if desk.is_asking() { desk.press("y") }
}

type Errand = shortcut(Shortcut) | confirm | release | move | divide_hall
type Downs = Int where 0 <= it <= 5

fn run_errand(errand: Errand, downs: Downs) {
  (tab, keys): (Str, Text) = match errand {
    :shortcut(shortcut) => (shortcut.tab, shortcut.key)
    :confirm => ("1", "cy")
    :release => ("1", "ry")
    :move => ("1", "m{right}\r")
    :divide_hall => ("4", "e\t{clear}2\r")
  }

  var desk = Desk.new()
  press_and_agree(edit desk, "{tab}{down.repeat(downs)}{keys}")
}

// A colleague may free the floor or the hall that a key was refused for, and then it may work.
fn if_allowed(state: App, shortcut: Shortcut) -> StatusMessage? {
  if state.message is not some(:problem(_)) { return state.message }
  match shortcut {
    :put_back => :done("{state.book.event_of(try state.selected_hold()).name} is back in line.")
    :remove_hall => :done("Removed {state.book.halls.values()[state.hall_row].name}.")
    else => state.message
  }
}

test "whatever a colleague does, my key does what it would have done, or nothing" (
  earlier: [(Errand, Downs); 2],
  meanwhile: [(Errand, Downs); 3],
  downs: Downs,
  is_retry: Bool,
) {
  for shortcut in Shortcut.all {
    _ = two_desks()
    for (errand, row) in earlier { run_errand(errand, row) }
    var mine = Desk.new(), rehearsal = Desk.new()
    choice = "{shortcut.tab}{down.repeat(downs)}"
    mine.press(choice)
    chosen = mine.selected_lines()
    press_and_agree(edit rehearsal, "{choice}{shortcut.key}")
    intended = if_allowed(rehearsal.state, shortcut)
    rehearsal.press("u")

    for (errand, row) in meanwhile { run_errand(errand, row) }
    before = saved()
    if is_retry and before != mine.state.book.value { press_and_agree(edit mine, shortcut.key) }
    mine.catch_up()
    shown = mine.selected_lines()
    press_and_agree(edit mine, shortcut.key)
    if saved() != before {
      expect mine.state.message == intended
      if shortcut is :tick_off { expect shown == chosen }
    }
  }
}
