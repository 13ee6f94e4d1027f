import ./ladder { EventId }
import ./samples { book_of, booking }

fn staggered_holds() -> Book {
  book_of([
    ("Gala", booking("A", 3, 2)),
    ("Dental Expo", booking("A-C", 3, 3, setup_days: 1)),
    ("Chess", booking("C", 5, 2)),
  ])
}

fn drawn(book: Book, cursor: Cursor, size: (Int, Int)) -> List<Text> {
  var frame = Frame.new(size), scroll = Scroll { first_day: 1 }
  draw(edit frame, edit scroll, book, cursor, 0)
  frame.text().lines().map(line => "{line.trim_end()}")
}

test "each hold is drawn at its rank, and is starred only if it leads everywhere" {
  expect drawn(staggered_holds(), Cursor { day: 3 }, (50, 8)) == [
    "        Jan 1970",
    "        Fr 2  Sa 3  Su 4  Mo 5  Tu 6  We 7  Th 8",
    "Ballroom",
    "›A 1st    ·   ░○De… ★Gala ━━━━━ ○Den…   ·     ·",
    "   2nd    ·     ·   ○Dental Ex…   ·     ·     ·",
    " B 1st    ·   ░░░░░░○Dental Expo ────   ·     ·",
    " C 1st    ·   ░░░░░░○Dental Expo ──── ○Che…   ·",
    "   2nd    ·     ·     ·     ·   ○Che…   ·     ·",
  ]
}

test "a bumped hold is drawn below the ranks" {
  expect drawn(staggered_holds().after(:confirm(EventId(1))), Cursor { day: 3 }, (50, 9))[3..] == [
    "›A 1st    ·     ·   ■Gala ═════   ·     ·     ·",
    "   out    ·   ░░░░░░×Dental Expo ┄┄┄┄   ·     ·",
    " B 1st    ·     ·     ·     ·     ·     ·     ·",
    "   out    ·   ░░░░░░×Dental Expo ┄┄┄┄   ·     ·",
    " C 1st    ·     ·     ·     ·   ★Chess ━━━━   ·",
    "   out    ·   ░░░░░░×Dental Expo ┄┄┄┄   ·     ·",
  ]
}

test "the window scrolls to the cursor" {
  lines = drawn(staggered_holds(), Cursor { day: 400, row: 2 }, (50, 4))
  expect lines[0].contains("Feb 1971") and lines[1].contains("Fr 5") and lines[1].contains("↑ more")
  expect lines[3].starts_with("›C 1st")
}

test "it draws at any size, up to the ends of the calendar" (columns: u8, rows: u8, day: Day) {
  for each in [day, earliest_day, latest_day, 3] {
    _ = drawn(staggered_holds(), Cursor { day: each }, (Int(columns), Int(rows)))
  }
}
