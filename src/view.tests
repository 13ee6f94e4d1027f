// A Desk runs the view with no terminal, on a book in a fake disk.
import system { FakeDisk }
import ./desk { Desk, clear, desk_with, down, escape, open_on, page_down, right, saved, up }
import ./samples { book_of, booking, three_events }

with Fs, Disk, FileInfo, FileControl = FakeDisk.new()

test "the panel shows the hold under the cursor, and who is ahead of it" {
  var desk = desk_with(three_events())
  expect desk.screen().contains("★ first in line  Ballroom A, 11 Jan 1970")

  screen = desk.press(right)
  expect screen.contains("Expo · Expo Inc · 555-0102")
  expect screen.contains("○ 2nd in line  Ballroom A-C, 12–13 Jan 1970 + 1 setup")
  expect screen.contains("behind Gala in Ballroom A, 11 Jan 1970")
  expect desk.press("{right}{right}").contains("Nobody holds this.")
  expect desk.press("t").contains("Ballroom A, Sun 11 Jan 1970")
}

test "Enter shows everyone ahead, when the panel hasn't room for them" {
  var desk = desk_with(
    book_of(["One", "Two", "Three", "Four", "Five"].map(name => (name, booking("A", 10, 1))))
  )
  expect desk.press(down.repeat(4)).contains("and 2 more")
  sheet = desk.press("\r")
  expect ["One", "Two", "Three", "Four"].all(name => sheet.contains("behind {name}"))
  expect not desk.press(escape).contains("behind Four")
}

test "+ and - trade ranks, and the cursor stays with its hold" {
  var desk = desk_with(three_events())
  screen = desk.press("{down}+")
  expect screen.contains("Expo went ahead of Gala.")
    and screen.contains("★ first in line  Ballroom A-C")
  expect saved().ladder.standing(HoldId(2)) == :first
  expect desk.press("+").contains("Nobody is ahead of it")
  expect desk.press("-").contains("Gala went ahead of Expo.")
  expect desk.press("-").contains("Nobody is behind it")
  expect desk.press(up).contains("raise")
}

test "confirming shows the calls that it leads to, and then lists them" {
  var desk = desk_with(three_events())
  question = desk.press("c")
  expect question.contains("Confirm Gala?")
    and question.contains("Bumped")
    and saved() == three_events()

  screen = desk.press("y")
  expect screen.contains("Calls (3)") and screen.contains("Chess · Chess Inc · 555-0103")
  expect screen.contains("★ Now first in line (was 2nd in line).")
  expect desk.press(" ").contains("Calls (2)")
  expect desk.press("\r").contains("sold to Gala in Ballroom A, 11 Jan 1970")
  expect desk.press("2  ").contains("Nobody needs a call.")
}

test "an event that isn't first can't be confirmed" {
  var desk = desk_with(three_events())
  expect desk.press("{down}c").contains("Can't confirm: it's 2nd in line for Ballroom A-C")
  desk.press("y")
  expect saved() == three_events()
}

test "releasing promotes the next in line, but only after a yes" {
  var desk = desk_with(three_events())
  desk.press("rn")
  expect saved() == three_events()
  expect desk.press("ry").contains("Now first in line") and saved().events_to_call() == [EventId(2)]
}

test "releasing a sale warns of that, and lists those who were bumped" {
  var desk = desk_with(three_events())
  expect desk.press("cy   1r").contains("Release the CONFIRMED event Gala (1 hold)?")
  expect desk.press("y").contains("open again")
}

test "a call doesn't let a client think that the whole event is first" {
  var desk = desk_with(three_events().after(:add_hold(EventId(3), booking("A", 10, 1))))
  desk.press("{down}xy")
  expect desk.screen().contains("Now first in line") and desk.screen().contains("isn't first yet")
}

test "a new book starts by asking for a hall" {
  var desk = Desk.new()
  expect desk.press("nAnnex\t27\r").contains("Rooms has to be a number from 1 to 26.")
  expect desk.press("{clear}2\r").contains("Added Annex.")
  expect desk.press("1{down}").contains("Annex B, Sun 11 Jan 1970")
  expect saved().halls.values().map(hall => hall.name) == ["Annex"]
}

test "the focus goes to the field that's wrong" {
  var desk = Desk.new()
  expect desk.press("n \t2\r").contains("Name can't be blank.")
  expect desk.session.focused_name() == "hall_name"
  expect not desk.press(escape).contains("New hall") and not Fs.files.has("book.json")
}

test "halls can be renamed, and removed if nobody holds them" {
  var desk = desk_with(three_events())
  expect desk.press("4e{clear}Grand\r").contains("Edited Grand.")
  expect desk.press("x").contains("That hall has holds")
  expect desk.press("nAnnex\t1\r{down}x").contains("Removed Annex.")
}

test "a new event starts at the cursor, and joins the back of the line" {
  var desk = desk_with(three_events())
  screen = desk.press("nWedding\tJo Park\t555-0199\t\t{clear}\t\t{clear}2\t{clear}1\r")
  expect screen.contains("Wedding · Jo Park · 555-0199")
  expect screen.contains("3rd in line  Ballroom A-C, 11–12 Jan 1970 + 1 setup")
  expect saved().events_to_call().is_empty()
}

test "a form that's refused stays open, and says why" {
  var desk = desk_with(three_events().after(:confirm(EventId(1))))
  expect desk.press("nWedding\r").contains("That's sold to Gala")
  expect desk.press("\t\t\t\t{clear}b\r").contains("★ first in line  Ballroom B, 11 Jan")
}

test "an event can have several holds, and they're confirmed together" {
  var desk = desk_with(three_events())
  desk.press("a\t\t{clear}1970-03-01\rcy")
  expect saved().holds_of(EventId(1)).map(id => saved().ladder.standing(id))
    == [:confirmed, :confirmed]
}

test "editing a hold's rooms moves it, and the call says from where" {
  var desk = desk_with(three_events())
  expect desk.press("e\t\t\t\t{clear}B\r").contains("2nd in line  Ballroom B, 11 Jan")
  expect desk.press("2").contains("Moved from Ballroom A, 11 Jan 1970")
}

test "a bumped hold gets back in line by b, and not by an edit of its phone number" {
  var desk = desk_with(three_events().after(:confirm(EventId(1))))
  expect desk.press("{down}b").contains("That's sold to Gala")
  expect desk.press("{up}ry1e\t\t9\r").contains("× open again")
  expect desk.press("b").contains("behind Chess")
}

test "a move is shown before it's made, and only where it ends counts" {
  var desk = desk_with(three_events())
  screen = desk.press("m{down}")
  expect screen.contains("2nd in line  Ballroom B, 11 Jan") and screen.contains("behind Expo")
  expect saved() == three_events()

  // It has passed through another room, but hasn't lost its place in this one.
  expect desk.press("{up}s\r").contains("★ first in line  Ballroom A, 11 Jan 1970 + 1 setup")
  expect saved().hold(HoldId(1)).booking == booking("A", 10, 1, setup_days: 1)
}

test "Esc leaves a hold where it was" {
  var desk = desk_with(three_events())
  desk.press("m{right}wd{escape}")
  expect saved() == three_events() and desk.state.dialog is none
}

test "a bumped hold can be moved clear of the sale, but not left on it" {
  var desk = desk_with(three_events().after(:confirm(EventId(1))))
  screen = desk.press("{down}m\r")
  expect screen.contains("That's sold to Gala") and screen.contains("×××××")
  expect desk.press("S\r").contains("Moved Expo to Ballroom A-C, 12–13 Jan 1970.")
}

test "the list of events says who is really first" {
  var desk = desk_with(three_events())
  rows = desk.press("3").lines().map(line => line.replace("│", "").words().list().join(" "))
  expect rows[3..6] == [
    "11 Jan 1970 Gala ★ first in line",
    "12 Jan 1970 Expo ○ 2nd in line Gala",
    "13 Jan 1970 Chess ○ 2nd in line Expo",
  ]
  expect desk.press("{down}i").contains("behind Gala in Ballroom A")
  expect desk.press("{escape}ry3").contains("Chess") and saved().events.size == 2
}

test "an event can be found by its client, and shown on the ladder" {
  var desk = desk_with(three_events())
  expect not desk.press("3/chess inc\r").contains("Gala")
  expect desk.press("\r").contains("Ballroom C, Tue 13 Jan 1970")
  expect desk.press("3{escape}").contains("Gala")
}

test "g goes to a date" {
  var desk = desk_with(three_events())
  expect desk.press("g2031-02-30\r").contains("Write the date as")
  expect desk.press("{clear}2031-02-03\r").contains("Ballroom A, Mon 3 Feb 2031")
}

test "? explains the keys and the marks" {
  var desk = desk_with(three_events())
  expect desk.press("?").contains("first for every room and day")
  expect not desk.press(escape).contains("Keys and marks")
}

test "an empty book can be filled with a sample, and emptied again" {
  var desk = Desk.new()
  expect desk.press("s").contains("■Boat Show") and saved().events_to_call().is_empty()
  expect desk.press("u").contains("no halls yet")
}

test "whatever is pressed, at any size, the screen shows what's saved" (
  choices: List<u16>,
  columns: u8,
  rows: u8,
) {
  var desk = Desk.new()
  desk.press("s")
  desk.session.resize((Int(columns), Int(rows)))
  _ = desk.screen()
  for choice in choices.first_items(60) {
    events = desk.session.active_events()
    desk.session.send_event(events[choice % events.size])
    _ = desk.screen()
    expect saved() == desk.state.book.value
  }
}

test "the sheet and the list of events show who is ahead of a later hold" {
  var desk = desk_with(three_events().after(:add_hold(EventId(1), booking("C", 12, 1))))
  expect desk.press("3").contains("Expo, Chess")
  expect desk.press("i").contains("behind Chess in Ballroom C, 13 Jan 1970")
}

test "x releases just the hold under the cursor, and r releases its whole event" {
  var desk = desk_with(three_events().after(:add_hold(EventId(1), booking("B", 5, 1))))
  desk.press("xy")
  expect saved().holds_of(EventId(1)) == [HoldId(4)]
  desk.press("u1{up}ry")
  expect saved().events.keys() == [EventId(2), EventId(3)]
}

test "Space ticks off the client who is selected" {
  var desk = desk_with(three_events().after(:confirm(EventId(1))))
  expect desk.press("2{down} ").contains("Ticked off the call about Expo.")
  expect saved().events_to_call() == [EventId(1), EventId(3)]
}

fn long_tour() -> Book {
  var book = book_of([("Gala", booking("A", 10, 30)), ("Tour", booking("A", 10, 1))])
  for day in 11..25 {
    book = book.after(:add_hold(EventId(2), booking("A", day, 1)))
  }

  book
}

test "a sheet or a call that's taller than the screen can be read to its end" {
  var desk = desk_with(long_tour())
  expect desk.press("{down}\r{page_down}").contains("behind Gala in Ballroom A, 25 Jan 1970")
  expect not desk.press("{escape}{up}cy{down}").contains("25 Jan 1970")
  expect desk.press("i{page_down}").contains("Ballroom A, 25 Jan 1970")
}

test "a release doesn't silently drop a call that hasn't been made" {
  var desk = desk_with(three_events().after(:confirm(EventId(1))))
  question = desk.press("{down}{each("x", "r")}")
  expect not question.contains("Nobody will need a call.")
  expect question.contains("Expo · Expo Inc") and question.contains("Released (was 2nd in line).")
  expect desk.press("y").contains("Released (was 2nd in line).")
}

test "the arrows scroll a question that's taller than the screen" {
  var desk = open_on(7)
  desk.session.resize((80, 16))
  top = desk.press("sc")
  last_line = "Ballroom B-C, 10–11 Jan 2027"
  expect top.contains("Confirm Hospital Gala?") and not top.contains(last_line)
  expect desk.press(each(down, down.repeat(9), page_down)).contains(last_line)
  expect desk.press(up) == top
  expect desk.press("{down}y").contains("Confirmed Hospital Gala.")
}

test "the arrows scroll a sheet that's taller than the screen" {
  var desk = desk_with(long_tour())
  (keys, last_line) = each(
    ("{down}\r", "behind Gala in Ballroom A, 25 Jan"),
    ("cy{down}i", "Ballroom A, 25 Jan"),
    ("?", "setup days, which"),
  )
  desk.session.resize((80, 16))
  top = desk.press(keys)
  expect not top.contains(last_line) and desk.press(down.repeat(30)).contains(last_line)
  expect desk.press(up.repeat(30)) == top
}
