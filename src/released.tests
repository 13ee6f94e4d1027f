// A client who is on the call list stays there when their holds are released.
import system { FakeDisk }
import ./desk { Desk, down, escape, names_to_call, open_on, sample, up }

with Fs, Disk, FileInfo, FileControl = FakeDisk.new()

// In the sample, the gala is confirmed and then the congress is released. Its call is the third.
fn released_congress() -> Desk {
  var desk = sample()
  expect desk.press("cy3{down}{down}ry").contains("Released Dental Congress.")
  desk
}

test "a released client's call stays, in the file too, until it's ticked off" {
  _ = released_congress()
  expect names_to_call()
    == ["Hospital Gala", "Job Fair", "Dental Congress", "Chess Open", "Park Wedding"]

  var desk = open_on(7)
  desk.press("2{down}{down}")
  expect desk.selected_lines() == [
    "Dental Congress · Tom Okafor · 555-0102",
    "Released (was 2nd in line).",
    "Ballroom A-C, 9–11 Jan 2027 + 1 setup",
    "Released (was first in line).",
    "Exhibit Hall A, 9–11 Jan 2027 + 1 setup",
  ]
  expect desk.press("i").contains("│ Dental Congress · Tom Okafor")
  expect desk.press("{escape} ").contains("Calls (4)")
  expect not Fs.files["book.json"].contains("Okafor")
}

test "a released hold shows only in its call" {
  var desk = released_congress()
  expect desk.press("{down}{down}\r").contains("nothing to show") and desk.state.tab is :calls
  expect not desk.press(each("1", "3", "3/Okafor\r")).contains("Den")
}

test "a client who may have heard of a release is told when it's undone" {
  var desk = released_congress()
  expect desk.press("{down}{down} uu").contains("Undone: Released Dental Congress.")
  desk.press(up)
  expect desk.selected_lines()[1..5] == [
    "× Bumped: the space is sold. Offer another.",
    "Ballroom A-C, 9–11 Jan 2027 + 1 setup",
    "★ Now first in line (was released).",
    "Exhibit Hall A, 9–11 Jan 2027 + 1 setup",
  ]

  // The tick may also have been a slip, so a second release keeps the call.
  expect desk.press("3ry").count("Released (was") == 2
}

test "a released event keeps its call and its hall, but no floor" {
  var desk = sample()
  expect desk.press("3/Jazz\rcy3ry").contains("Released (was first in line).")
  expect desk.press("4{down}{down}x").contains("That hall has holds, or a call to make")
  expect desk.press("1g2027-01-12\r{down.repeat(9)}nPoetry\r")
    .contains("★ first in line  Theater, 12 Jan 2027")

  expect desk.press("3{escape}/Boat\rr").contains("Nobody will need a call.")
  expect desk.press("y").contains("Released Boat Show.") and names_to_call() == ["Jazz Nights"]
  expect desk.press("2").contains("Jazz Nights · Lee Amari · 555-0107")
}
