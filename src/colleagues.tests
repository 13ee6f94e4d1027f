// A colleague's change can arrive between my choosing something and my pressing a key.
import system { FakeDisk }
import ./app { App, Notice }
import ./book { Book, Event, Hall }
import ./desk { Desk, clear, desk_with, down, escape, right, saved }
import ./ladder { EventId }
import ./samples { booking }

with Fs, Disk, FileInfo, FileControl = FakeDisk.new()

// The ballroom lies between halls that nobody holds. Gala, Expo and Chess each need a call.
fn two_desks() -> (Desk, Desk) {
  var book = Book.new()
  for hall in [
    Hall { name: "East", rooms: 1 },
    Hall { name: "Ballroom", rooms: 3 },
    Hall { name: "West", rooms: 1 },
    Hall { name: "North", rooms: 1 },
  ] {
    book = book.after(:add_hall(hall))
  }

  for (name, rooms) in [("Fair", "A-C"), ("Gala", "A"), ("Expo", "A-C"), ("Chess", "B")] {
    book = book.after(:add_event(Event { name }, booking(rooms, 10, 1, hall: 2)))
  }

  (desk_with(book.after(:release(EventId(1)))), Desk.new())
}

test "the cursor stays on its hold when a colleague removes a hall above it" {
  var (mine, theirs) = two_desks()
  mine.press(down)
  theirs.press("4x")
  mine.catch_up()
  expect mine.press("-").contains("Expo went ahead of Gala.")
}

test "Space doesn't tick off the next client when a colleague has ticked off mine" {
  var (mine, theirs) = two_desks()
  mine.press("2")
  theirs.press("2 ")
  mine.catch_up()

  // An Alt key does nothing, so it isn't the key that's refused.
  mine.press("{each("", "\x1bb", "\x1bq")} ")
  expect saved().events_to_call() == [EventId(3), EventId(4)]
}

test "Space doesn't tick off news that arrived while I was on the phone" {
  var (mine, theirs) = two_desks()
  expect mine.press("2i").contains("Now first in line")
  expect theirs.press("{down}{down}+cy").contains("Confirmed Expo.")
  mine.press(escape)
  mine.catch_up()
  expect mine.press(" ").contains("changed what you had selected")
  expect saved().events_to_call().has(EventId(2))
  expect mine.press(" ").contains("Ticked off the call about Gala.")
}

// The keys that can change the book without asking a question.
table Shortcut | tab: Str | key: Str {
  raise        | "1"      | "+"
  lower        | "1"      | "-"
  put_back     | "1"      | "b"
  tick_off     | "2"      | " "
  remove_hall  | "4"      | "x"
}

fn press_and_agree(edit desk: Desk, keys: Str) {
  desk.press(keys)
  if desk.is_asking() { desk.press("y") }
}

type Errand = shortcut(Shortcut) | confirm | release | move | divide_hall
type Downs = Int where 0 <= it <= 5

fn run_errand(errand: Errand, downs: Downs) {
  (tab, keys): (Str, Text) = match errand {
    :shortcut(shortcut) => (shortcut.tab, shortcut.key)
    :confirm => ("1", "cy")
    :release => ("1", "ry")
    :move => ("1", "m{right}\r")
    :divide_hall => ("4", "e\t{clear}2\r")
  }

  var desk = Desk.new()
  press_and_agree(edit desk, "{tab}{down.repeat(downs)}{keys}")
}

// A colleague may free the floor or the hall that a key was refused for, and then it may work.
fn if_allowed(state: App, shortcut: Shortcut) -> Notice? {
  if state.notice is not some(:problem(_)) { return state.notice }
  match shortcut {
    :put_back => :done("{state.book.event_of(try state.selected_hold()).name} is back in line.")
    :remove_hall => :done("Removed {state.book.halls.values()[state.hall_row].name}.")
    else => state.notice
  }
}

test "whatever a colleague does, my key does what it would have done, or nothing" (
  earlier: [(Errand, Downs); 2],
  meanwhile: [(Errand, Downs); 3],
  downs: Downs,
  is_retry: Bool,
) {
  for shortcut in Shortcut.all {
    _ = two_desks()
    for (errand, row) in earlier { run_errand(errand, row) }
    var mine = Desk.new(), rehearsal = Desk.new()
    choice = "{shortcut.tab}{down.repeat(downs)}"
    mine.press(choice)
    chosen = mine.selected_lines()
    press_and_agree(edit rehearsal, "{choice}{shortcut.key}")
    intended = if_allowed(rehearsal.state, shortcut)
    rehearsal.press("u")

    for (errand, row) in meanwhile { run_errand(errand, row) }
    before = saved()
    if is_retry and before != mine.state.book.value { press_and_agree(edit mine, shortcut.key) }
    mine.catch_up()
    shown = mine.selected_lines()
    press_and_agree(edit mine, shortcut.key)
    if saved() != before {
      expect mine.state.notice == intended
      if shortcut is :tick_off { expect shown == chosen }
    }
  }
}
