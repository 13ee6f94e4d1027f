// Adding halls, and placing, editing, moving and reranking holds, at the keys.
import system { FakeDisk }
import ./desk { Desk, clear, desk_with, down, escape, right, sample, saved, up }
import ./ladder { EventId, HoldId }
import ./samples { booking, three_events }

with Fs, Disk, FileInfo, FileControl = FakeDisk.new()

test "a new book starts by asking for a hall" {
  var desk = Desk.new()
  expect desk.press("nAnnex\t27\r").contains("Rooms has to be a number from 1 to 26.")
  expect desk.press("{clear}2\r").contains("Added Annex.")
  expect desk.press("1{down}").contains("Annex B, Sun 11 Jan 1970")
  expect saved().halls.values().map(hall => hall.name) == ["Annex"]
}

test "an empty book can be filled with a sample, and emptied again" {
  var desk = Desk.new()
  expect desk.press("s").contains("■Boat Show") and saved().events_to_call().is_empty()
  expect desk.press("u").contains("no halls yet")
}

test "the focus goes to the field that's wrong" {
  var desk = Desk.new()
  expect desk.press("n \t2\r").contains("Name can't be blank.")
  expect desk.session.focused_name() == "hall_name"
  expect not desk.press(escape).contains("New hall") and not Fs.files.has("book.json")
}

test "halls can be renamed, and removed if nobody holds them" {
  var desk = desk_with(three_events())
  expect desk.press("4e{clear}Grand\r").contains("Edited Grand.")
  expect desk.press("x").contains("That hall has holds")
  expect desk.press("nAnnex\t1\r{down}x").contains("Removed Annex.")
}

test "a new event starts at the cursor, and joins the back of the line" {
  var desk = desk_with(three_events())
  screen = desk.press("nWedding\tJo Park\t555-0199\t\t{clear}\t\t{clear}2\t{clear}1\r")
  expect screen.contains("Wedding · Jo Park · 555-0199")
  expect screen.contains("3rd in line  Ballroom A-C, 11–12 Jan 1970 + 1 setup")
  expect saved().events_to_call().is_empty()
}

test "a form that's refused stays open, and says why" {
  var desk = desk_with(three_events().after(:confirm(EventId(1))))
  expect desk.press("nWedding\r").contains("That's sold to Gala")
  expect desk.press("\t\t\t\t{clear}b\r").contains("★ first in line  Ballroom B, 11 Jan")
}

test "editing a hold's rooms moves it, and the call says from where" {
  var desk = desk_with(three_events())
  expect desk.press("e\t\t\t\t{clear}B\r").contains("2nd in line  Ballroom B, 11 Jan")
  expect desk.press("2").contains("Moved from Ballroom A, 11 Jan 1970")
}

test "a confirmed event is refused another sale, floor that's held, and its own floor" {
  var desk = sample()
  before = saved()
  expect desk.press("3/Boat\r\rc").contains("That event is already confirmed.")

  // A form wraps its message.
  moved = desk.press("e\t\t\t{clear}Theater\t{clear}A\r")
  expect moved.contains("A confirmed hold needs free floor, and Jazz Nights (Theater,")
  expect moved.contains("12–14 Jan 2027 + 1 setup) is there.")
  added = desk.press("{escape}a\r")
  expect added.contains("This event already holds Exhibit Hall A-B, 14–16 Jan 2027 +")
  expect added.contains("│ 2 setup.") and saved() == before
}

test "a move is shown before it's made, and only where it ends counts" {
  var desk = desk_with(three_events())
  screen = desk.press("m{down}")
  expect screen.contains("2nd in line  Ballroom B, 11 Jan") and screen.contains("behind Expo")
  expect saved() == three_events()

  // It has passed through another room, but hasn't lost its place in this one.
  expect desk.press("{up}s\r").contains("★ first in line  Ballroom A, 11 Jan 1970 + 1 setup")
  expect saved().hold(HoldId(1)).booking == booking("A", 10, 1, setup_days: 1)
}

test "Esc leaves a hold where it was" {
  var desk = desk_with(three_events())
  desk.press("m{right}wd{escape}")
  expect saved() == three_events() and desk.state.dialog is none
}

test "a bumped hold can be moved clear of the sale, but not left on it" {
  var desk = desk_with(three_events().after(:confirm(EventId(1))))
  screen = desk.press("{down}m\r")
  expect screen.contains("That's sold to Gala") and screen.contains("×××××")
  expect desk.press("S\r").contains("Moved Expo to Ballroom A-C, 12–13 Jan 1970.")
}

test "a bumped hold gets back in line by b, and not by an edit of its phone number" {
  var desk = desk_with(three_events().after(:confirm(EventId(1))))
  expect desk.press("{down}b").contains("That's sold to Gala")
  expect desk.press("{up}ry1e\t\t9\r").contains("× open again")
  expect desk.press("b").contains("behind Chess")
}

test "+ and - trade ranks, and the cursor stays with its hold" {
  var desk = desk_with(three_events())
  screen = desk.press("{down}+")
  expect screen.contains("Expo went ahead of Gala.")
    and screen.contains("★ first in line  Ballroom A-C")
  expect saved().ladder.standing(HoldId(2)) == :first
  expect desk.press("+").contains("Nobody is ahead of it")
  expect desk.press("-").contains("Gala went ahead of Expo.")
  expect desk.press("-").contains("Nobody is behind it")
  expect desk.press(up).contains("raise")
}

test "a bumped hold can't be reranked" {
  var desk = sample()
  expect desk.press("cy3/Dental\r\r").contains("× bumped")
  before = copy Fs.files["book.json"]
  expect desk.press(each("+", "-")).contains("A bumped hold isn't in line.")
  expect Fs.files["book.json"] == before
}
