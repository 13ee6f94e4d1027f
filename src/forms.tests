import ./samples { book_of, booking, lane }

fn venue() -> Book {
  book_of([])
    .after(:add_hall(Hall { name: "Ballroom Foyer", rooms: 1 }))
    .after(:add_hall(Hall { name: "Annex", rooms: 26 }))
}

fn booking_with(field: Field, typed: Str) -> Booking {
  var form = new_event(venue(), lane("A", 10))
  form.values[field] = typed
  form.booking(venue())
}

test "rooms are a letter, a range or the whole hall" {
  expect booking_with(:rooms, " b ") == booking("B", 10, 1)
  expect booking_with(:rooms, each("", "a - c")) == booking("A-C", 10, 1)
  expect booking_with(:rooms, each("D", "C-A", "A-", "-", "AB", "1", "é")) fails Invalid {
    field: :rooms,
    ..,
  }
}

test "a hall is named in full, or by a start that fits no other" {
  expect booking_with(:hall, "ballroom").space.hall == HallId(1)
  expect booking_with(:hall, "an").space.hall == HallId(3)
  expect booking_with(:hall, each("ball", "x", "")) fails Invalid { field: :hall, .. }
}

test "dates and counts are checked as they come in" {
  expect booking_with(:opens, each("2027-02-29", "soon", "")) fails Invalid { field: :opens, .. }
  expect booking_with(:days, each("0", "367", "99999999999999999999")) fails Invalid {
    field: :days,
    ..,
  }

  expect booking_with(:setup_days, "-1") fails Invalid { field: :setup_days, .. }
  expect booking_with(:days, "366") == booking("A", 10, 366)
}

test "a hold's form reads back as that hold" (wanted: samples.Wanted) {
  book = samples.two_halls()
    .after(:add_event(Event { name: "Gala", client: "Ines", phone: "555-0101" }, wanted.booking()))
  form = edit_hold(book, HoldId(1))
  expect form.booking(book) == wanted.booking() and form.event() == book.event_of(HoldId(1))
}

test "a form refuses dates that run off the calendar, and text that can't be shown" {
  var form = new_event(venue(), lane("A", 10))
  form.values[:opens] = "9999-12-31"
  form.values[:days] = "2"
  form.values[:event] = "Gala\x1b[2J"
  expect form.booking(venue()) fails Invalid { field: :opens, .. }
  expect form.event() fails Invalid { field: :event, .. }
}
