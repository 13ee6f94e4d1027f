import ./floor { latest_day }
import ./ladder { EventId }
import ./samples { book_of, booking }

fn room_c_free() -> Book {
  book_of([("Gala", booking("A", 10, 1)), ("Expo", booking("A-B", 10, 2))])
}

test "Down visits each hold of a lane and then the next room, and Up comes back the same way" {
  book = room_c_free()
  var cursor = Cursor { day: 10 }, visited = List<Cursor>()
  for _ in 0..4 {
    visited.push(cursor)
    cursor.down(book)
  }

  expect visited.map(each => each.hold(book)) == [HoldId(1), HoldId(2), HoldId(2), none]
  for each in reverse visited {
    expect cursor == each
    cursor.up(book)
  }
}

test "the cursor follows a hold whose rank differs from day to day" {
  var cursor = Cursor { day: 11 }
  cursor.move_days(room_c_free(), -1)
  expect cursor.place == 1 and cursor.hold(room_c_free()) == HoldId(2)
}

test "a bumped hold can be picked below the one that bumped it" {
  book = room_c_free().after(:confirm(EventId(1)))
  var cursor = Cursor { day: 0, row: 2 }
  cursor.go_to_hold(book, HoldId(2))
  expect cursor == Cursor { day: 10, row: 0, place: 1 }
}

test "the cursor stays on the calendar, even with no halls" {
  var cursor = Cursor { day: latest_day, row: 5, place: 5 }
  cursor.move_days(Book.new(), 1)
  cursor.settle(Book.new(), none)
  expect cursor == Cursor { day: latest_day } and cursor.lane(Book.new()) is none
}
