// A client who is on the call list stays there when their holds are released.
import system { FakeDisk }
import ./book { Book }
import ./desk { Desk, down, escape, january_7 }

with Fs, Disk, FileInfo, FileControl = FakeDisk.new()

fn names_to_call() -> List<Text> {
  book = Book.decode(Fs.files["book.json"])
  book.events_to_call().map(event => book.events[event].name)
}

// In the sample, the gala is confirmed and then the congress is released. Its call is the third.
fn released_congress() -> Desk {
  var desk = Desk.new(january_7)
  expect desk.press("scy3{down}{down}ry").contains("Released Dental Congress.")
  desk
}

test "a released client's call stays, in the file too, until it's ticked off" {
  _ = released_congress()
  expect names_to_call()
    == ["Hospital Gala", "Job Fair", "Dental Congress", "Chess Open", "Park Wedding"]

  var desk = Desk.new(january_7)
  desk.press("2{down}{down}")
  expect desk.selected_lines() == [
    "Dental Congress · Tom Okafor · 555-0102",
    "Released (was 2nd in line).",
    "Ballroom A-C, 9–11 Jan 2027 + 1 setup",
    "Released (was first in line).",
    "Exhibit Hall A, 9–11 Jan 2027 + 1 setup",
  ]
  expect desk.press("i").contains("│ Dental Congress · Tom Okafor")
  expect desk.press("{escape} ").contains("Calls (4)")
  expect not Fs.files["book.json"].contains("Okafor")
}
