// Confirming and releasing at the keys, and the calls that follow.
import system { FakeDisk }
import ./desk { clear, desk_with, down, saved, up }
import ./ladder { EventId, HoldId }
import ./samples { booking, three_events }

with Fs, Disk, FileInfo, FileControl = FakeDisk.new()

test "confirming shows the calls that it leads to, and then lists them" {
  var desk = desk_with(three_events())
  question = desk.press("c")
  expect question.contains("Confirm Gala?")
    and question.contains("Bumped")
    and saved() == three_events()

  screen = desk.press("y")
  expect screen.contains("Calls (3)") and screen.contains("Chess · Chess Inc · 555-0103")
  expect screen.contains("★ Now first in line (was 2nd in line).")
  expect desk.press(" ").contains("Calls (2)")
  expect desk.press("\r").contains("sold to Gala in Ballroom A, 11 Jan 1970")
  expect desk.press("2  ").contains("Nobody needs a call.")
}

test "an event that isn't first can't be confirmed" {
  var desk = desk_with(three_events())
  expect desk.press("{down}c").contains("Can't confirm: it's 2nd in line for Ballroom A-C")
  desk.press("y")
  expect saved() == three_events()
}

test "an event can have several holds, and they're confirmed together" {
  var desk = desk_with(three_events())
  desk.press("a\t\t{clear}1970-03-01\rcy")
  expect saved().holds_of(EventId(1)).map(id => saved().ladder.standing(id))
    == [:confirmed, :confirmed]
}

test "releasing promotes the next in line, but only after a yes" {
  var desk = desk_with(three_events())
  desk.press("rn")
  expect saved() == three_events()
  expect desk.press("ry").contains("Now first in line") and saved().events_to_call() == [EventId(2)]
}

test "releasing a sale warns of that, and lists those who were bumped" {
  var desk = desk_with(three_events())
  expect desk.press("cy   1r").contains("Release the CONFIRMED event Gala (1 hold)?")
  expect desk.press("y").contains("open again")
}

test "x releases just the hold under the cursor, and r releases its whole event" {
  var desk = desk_with(three_events().after(:add_hold(EventId(1), booking("B", 5, 1))))
  desk.press("xy")
  expect saved().holds_of(EventId(1)) == [HoldId(4)]
  desk.press("u1{up}ry")
  expect saved().events.keys() == [EventId(2), EventId(3)]
}

test "a release doesn't silently drop a call that hasn't been made" {
  var desk = desk_with(three_events().after(:confirm(EventId(1))))
  question = desk.press("{down}{each("x", "r")}")
  expect not question.contains("Nobody will need a call.")
  expect question.contains("Expo · Expo Inc") and question.contains("Released (was 2nd in line).")
  expect desk.press("y").contains("Released (was 2nd in line).")
}

test "a call doesn't let a client think that the whole event is first" {
  var desk = desk_with(three_events().after(:add_hold(EventId(3), booking("A", 10, 1))))
  desk.press("{down}xy")
  expect desk.screen().contains("Now first in line") and desk.screen().contains("isn't first yet")
}

test "Space ticks off the client who is selected" {
  var desk = desk_with(three_events().after(:confirm(EventId(1))))
  expect desk.press("2{down} ").contains("Ticked off the call about Expo.")
  expect saved().events_to_call() == [EventId(1), EventId(3)]
}
