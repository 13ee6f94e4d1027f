// Files that an earlier program saved, each from the sample as filled on 7 January 2027.
import system { FakeDisk }
import ./book { Book }
import ./desk { clear, down, escape, left, names_to_call, open_on, sample }

with Fs, Disk, FileInfo, FileControl = FakeDisk.new()

const departures: [u8] = embed "golden/departures.json"
const undone_tick: [u8] = embed "golden/undone_tick.json"
const undone_departures: [u8] = embed "golden/undone_departures.json"

// This is how departures.json was made. Each of the congress's three holds leaves in its own way.
fn lapse_release_and_clear() {
  var desk = sample()
  desk.press("3/Dental\r\ra{clear}Theater\t{clear}\t{clear}2027-01-09\t{clear}1\t{clear}0\r")
  desk.press("3{escape}/Wedding\rh{clear}2027-01-08\ry  ")
  desk = open_on(9)
  desk.press("5ly1{down.repeat(20)}xy")
  desk = open_on(13)
  desk.press("3o\ry")
}

test "a call says why each hold left, in a new file or an old one" {
  if each(true, false) {
    lapse_release_and_clear()
  } else {
    Fs.files["book.json"] = copy departures
  }

  var desk = open_on(13)
  desk.press("2")
  expect desk.selected_lines() == [
    "Dental Congress · Tom Okafor · 555-0102",
    "Released (was 2nd in line).",
    "Ballroom A-C, 9–11 Jan 2027 + 1 setup",
    "Missed the deadline of 8 Jan 2027.",
    "Released (was first in line).",
    "Theater, 9 Jan 2027",
    "Over and cleared (was first in line).",
    "Exhibit Hall A, 9–11 Jan 2027 + 1 setup",
  ]
}

// Jazz Nights was moved a day later, and its call was ticked off. That tick was undone.
test "a tick that was undone in an old file keeps its client listed" {
  Fs.files["book.json"] = copy undone_tick
  var desk = open_on(7)
  desk.press("3/Jazz\r\rm{left}\r2")
  expect names_to_call() == ["Jazz Nights"]
  expect desk.selected_lines()[1..] == [
    "★ Still first in line.",
    "Theater, 12–14 Jan 2027 + 1 setup",
    "Moved from Theater, 13–15 Jan 2027 + 1 setup",
  ]
  expect desk.press(" ").contains("Nobody needs a call.")
}

// A lapse was undone after all of its calls, and then a clearing after the congress's call.
test "an old file says whether a client may have heard of a release or of a clearing" {
  Fs.files["book.json"] = copy undone_departures
  var desk = open_on(13)
  expect names_to_call() == ["Dental Congress", "Chess Open", "Park Wedding"]
  desk.press("2")
  expect desk.selected_lines()[1] == "○ Now 2nd in line (was over and cleared)."
  desk.press(down)
  expect desk.selected_lines()[1] == "○ Now 2nd in line (was released)."
}

test "an old file is written back as it was" {
  bytes = each(departures, undone_tick, undone_departures)
  expect Book.decode(bytes).encode() == bytes
}
