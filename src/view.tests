// Looking around: the panel, the sheets, the lists, the help and scrolling.
import system { FakeDisk }
import ./desk { Desk, clear, desk_with, down, escape, open_on, page_down, right, sample, saved, up }
import ./samples { book_of, booking, three_events }

with Fs, Disk, FileInfo, FileControl = FakeDisk.new()

test "the panel shows the hold under the cursor, and who is ahead of it" {
  var desk = desk_with(three_events())
  expect desk.screen().contains("★ first in line  Ballroom A, 11 Jan 1970")

  screen = desk.press(right)
  expect screen.contains("Expo · Expo Inc · 555-0102")
  expect screen.contains("○ 2nd in line  Ballroom A-C, 12–13 Jan 1970 + 1 setup")
  expect screen.contains("behind Gala in Ballroom A, 11 Jan 1970")
  expect desk.press("{right}{right}").contains("Nobody holds this.")
  expect desk.press("t").contains("Ballroom A, Sun 11 Jan 1970")
}

test "Enter shows everyone ahead, when the panel hasn't room for them" {
  var desk = desk_with(
    book_of(["One", "Two", "Three", "Four", "Five"].map(name => (name, booking("A", 10, 1))))
  )
  expect desk.press(down.repeat(4)).contains("and 2 more")
  sheet = desk.press("\r")
  expect ["One", "Two", "Three", "Four"].all(name => sheet.contains("behind {name}"))
  expect not desk.press(escape).contains("behind Four")
}

test "the list of events says who is really first" {
  var desk = desk_with(three_events())
  rows = desk.press("3").lines().map(line => line.replace("│", "").words().list().join(" "))
  expect rows[3..6] == [
    "11 Jan 1970 Gala ★ first in line",
    "12 Jan 1970 Expo ○ 2nd in line Gala",
    "13 Jan 1970 Chess ○ 2nd in line Expo",
  ]
  expect desk.press("{down}i").contains("behind Gala in Ballroom A")
  expect desk.press("{escape}ry3").contains("Chess") and saved().events.size == 2
}

test "the sheet and the list of events show who is ahead of a later hold" {
  var desk = desk_with(three_events().after(:add_hold(EventId(1), booking("C", 12, 1))))
  expect desk.press("3").contains("Expo, Chess")
  expect desk.press("i").contains("behind Chess in Ballroom C, 13 Jan 1970")
}

test "an event can be found by its client, and shown on the ladder" {
  var desk = desk_with(three_events())
  expect not desk.press("3/chess inc\r").contains("Gala")
  expect desk.press("\r").contains("Ballroom C, Tue 13 Jan 1970")
  expect desk.press("3{escape}").contains("Gala")
}

test "an event can be found by its phone number" {
  var desk = sample()
  rows = desk.press("3/0104\r").lines().filter(line => line.contains("2027")).map(line => "{line}")
  expect rows.size == 1 and rows[0].contains("Park Wedding")
}

test "g goes to a date" {
  var desk = desk_with(three_events())
  expect desk.press("g2031-02-30\r").contains("Write the date as")
  expect desk.press("{clear}2031-02-03\r").contains("Ballroom A, Mon 3 Feb 2031")
}

test "a prompt keeps what isn't a date, and opens afresh after Esc" {
  var desk = sample()
  before = copy Fs.files["book.json"]
  (approach, key, offered) =
    each(("1", "g", "YYYY-MM-DD"), ("3/Wedding\r", "h", "2027-01-10"), ("3", "o", "2027-01-07"))
  fresh = desk.press("{approach}{key}")
  expect fresh.contains("│ {offered} ")

  refusal = desk.press("{clear}soon\r")
  expect refusal.contains("│ soon ") and refusal.contains("Write the date as YYYY-MM-DD.")
  expect desk.press("{escape}{key}") == fresh and Fs.files["book.json"] == before
}

test "? explains the keys and the marks" {
  var desk = desk_with(three_events())
  expect desk.press("?").contains("first for every room and day")
  expect not desk.press(escape).contains("Keys and marks")
}

fn long_tour() -> Book {
  var book = book_of([("Gala", booking("A", 10, 30)), ("Tour", booking("A", 10, 1))])
  for day in 11..25 {
    book = book.after(:add_hold(EventId(2), booking("A", day, 1)))
  }

  book
}

test "a sheet or a call that's taller than the screen can be read to its end" {
  var desk = desk_with(long_tour())
  expect desk.press("{down}\r{page_down}").contains("behind Gala in Ballroom A, 25 Jan 1970")
  expect not desk.press("{escape}{up}cy{down}").contains("25 Jan 1970")
  expect desk.press("i{page_down}").contains("Ballroom A, 25 Jan 1970")
}

test "the arrows scroll a sheet that's taller than the screen" {
  var desk = desk_with(long_tour())
  (keys, last_line) = each(
    ("{down}\r", "behind Gala in Ballroom A, 25 Jan"),
    ("cy{down}i", "Ballroom A, 25 Jan"),
    ("?", "setup days, which"),
  )
  desk.session.resize((80, 16))
  top = desk.press(keys)
  expect not top.contains(last_line) and desk.press(down.repeat(30)).contains(last_line)
  expect desk.press(up.repeat(30)) == top
}

test "the arrows scroll a question that's taller than the screen" {
  var desk = open_on(7)
  desk.session.resize((80, 16))
  top = desk.press("sc")
  last_line = "Ballroom B-C, 10–11 Jan 2027"
  expect top.contains("Confirm Hospital Gala?") and not top.contains(last_line)
  expect desk.press(each(down, down.repeat(9), page_down)).contains(last_line)
  expect desk.press(up) == top
  expect desk.press("{down}y").contains("Confirmed Hospital Gala.")
}

test "whatever is pressed, at any size, the screen shows what's saved" (
  choices: List<u16>,
  columns: u8,
  rows: u8,
) {
  var desk = Desk.new()
  desk.press("s")
  desk.session.resize((Int(columns), Int(rows)))
  _ = desk.screen()
  for choice in choices.first_items(60) {
    events = desk.session.active_events()
    desk.session.send_event(events[choice % events.size])
    _ = desk.screen()
    expect saved() == desk.state.book.value
  }
}
