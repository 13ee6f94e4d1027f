import ./book { Hall }
import ./samples { book_of, booking }

fn venue() -> Book {
  book_of([]).after(:add_hall(Hall { name: "Annex", rooms: 2 }))
}

test "a hold slides through its hall and on into the next" {
  down = Nudge.slide_rooms(1)
  expect down.apply(venue(), booking("A-B", 9, 1)) == booking("B-C", 9, 1)
  expect down.apply(venue(), booking("A-C", 9, 1)) == booking("A-B", 9, 1, hall: 2)
  expect down.apply(venue(), booking("B", 9, 1, hall: 2)) is none
  expect Nudge.slide_rooms(-1).apply(venue(), booking("A", 9, 1, hall: 2)) == booking("C", 9, 1)
}

test "setup days travel with the hold" {
  expect Nudge.slide_days(1).apply(venue(), booking("A", 9, 2, setup_days: 2))
    == booking("A", 10, 2, setup_days: 2)
}

test "a hold keeps at least a room and a day, and stays in its hall as it grows" {
  expect each(Nudge.rooms(-1), Nudge.days(-1), Nudge.setup_days(-1))
      .apply(venue(), booking("B", 9, 1))
    is none
  expect Nudge.rooms(1).apply(venue(), booking("C", 9, 1)) == booking("B-C", 9, 1)
  expect Nudge.rooms(1).apply(venue(), booking("A-C", 9, 1)) is none
}
