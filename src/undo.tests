// Undo at the keys. undone_ticks.tests has more on what it does to the call list.
import system { FakeDisk }
import ./desk { desk_with, down, saved }
import ./ladder { EventId, HoldId }
import ./samples { three_events }

with Fs, Disk, FileInfo, FileControl = FakeDisk.new()

test "u undoes one step at a time, in the file too" {
  var desk = desk_with(three_events())
  expect desk.press("-+u").contains("Undone: Gala went ahead of Expo.")
  expect saved().ladder.standing(HoldId(2)) == :first
  expect desk.press("uu").contains("nothing to undo") and saved() == three_events()
}

test "undo goes back through the last 100 changes" {
  var desk = desk_with(three_events())
  desk.press("-" + "+-".repeat(50))
  expect desk.press("u".repeat(100)).contains("Undone")
  expect desk.press("u").contains("nothing to undo")
  expect saved().ladder.standing(HoldId(2)) == :first
}

test "clients who were told of a sale are called again when it's undone" {
  var desk = desk_with(three_events())
  expect desk.press("cy  uuu").contains("Undone: Confirmed Gala.")
  expect saved().events_to_call() == [EventId(1), EventId(2)]
  expect desk.screen().contains("Now first in line (was confirmed).")
}

test "a tick that's undone stays undone, when undo goes on to another change" {
  var desk = desk_with(three_events().after(:confirm(EventId(1))))
  before = saved()
  expect desk.press("4nAnnex\t1\r2 uu").contains("Undone: Added Annex.")
  expect saved().calls.believed == before.calls.believed
  expect saved().after(:tick_off(EventId(1), 10)) == before.after(:tick_off(EventId(1), 10))
}

test "undo doesn't take away a hall that a client has been told of" {
  var desk = desk_with(three_events())
  desk.press("4nAnnex\t1\r1m{down.repeat(3)}\r2 ")
  expect desk.press("uu").contains("Moved from Annex, 11 Jan 1970")
  expect desk.press("u").contains("Can't undo any further") and saved().halls.size == 2
}
