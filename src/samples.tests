// Helpers that the tests share.
import ./book { Book, Event, Hall }
import ./floor { Booking, Dates, Day, HallId, Lane, Room, Space }
import ./ladder { EventId, Ladder }

// `rooms` is a letter or a range of them, such as "A-C".
pub fn booking(rooms: Str, opens: Int, days: Int, setup_days: Int = 0, hall: Int = 1) -> Booking {
  first_room = Room(Int(rooms[0] - 'A'))
  last_room = Room(Int(rooms[rooms.size - 1] - 'A'))
  Booking {
    space: Space { hall: HallId(hall), first_room, last_room },
    dates: Dates.checked(opens, days, setup_days) else panic("a sample's dates are in range"),
  }
}

pub fn lane(room: Str, day: Int, hall: Int = 1) -> Lane {
  Lane { hall: HallId(hall), room: Room(Int(room[0] - 'A')), day: Day(day) }
}

// Places a hold for each booking, each for an event of its own. Both are numbered from 1.
pub fn ladder_of(bookings: [Booking]) -> Ladder {
  var ladder = Ladder.new()
  for at, wanted in bookings { _ = ladder.place(EventId(at + 1), wanted) }
  ladder
}

// A world that's small enough for generated holds to run into each other.
pub type EventNumber = Int where 1 <= it <= 6
pub type Third = Int where 0 <= it <= 2
pub type Opening = Int where 1 <= it <= 5
pub type Length = Int where 1 <= it <= 3
pub type Setup = Int where 0 <= it <= 2

pub data Wanted {
  hall_choice: Third,
  one_room: Third,
  other_room: Third,
  opens: Opening,
  days: Length,
  setup_days: Setup,
}

// Most holds want hall 1, so that it stays crowded.
pub fn Wanted.hall(self) -> Int {
  if @hall_choice == 2 { 2 } else { 1 }
}

pub fn Wanted.booking(self) -> Booking {
  Booking {
    space: Space {
      hall: HallId(@hall()),
      first_room: min(@one_room, @other_room),
      last_room: max(@one_room, @other_room),
    },
    dates: Dates { opens: @opens, days: @days, setup_days: @setup_days },
  }
}

// What can be done to a ladder. Two cases place a hold, so that the ladder fills up faster than it
// empties.
pub type Operation =
  | place(EventNumber, Wanted)
  | place_more(EventNumber, Wanted)
  | move(u8, Wanted)
  | trade(u8, u8)
  | confirm(EventNumber)
  | release(EventNumber)
  | release_hold(u8)

pub fn pick<T: Copy>(items: [T], choice: u8) -> T? {
  if items.is_empty() { none } else { items[Int(choice) % items.size] }
}

// A book whose hall 1 is a ballroom in thirds, with an event for each name. Events and holds are
// numbered from 1.
pub fn book_of(events: [(Str, Booking)]) -> Book {
  var book = Book.new().after(:add_hall(Hall { name: "Ballroom", rooms: 3 }))
  for at, (name, wanted) in events {
    details = Event { name, client: "{name} Inc", phone: "555-010{at + 1}" }
    book = book.after(:add_event(details, wanted))
  }

  book
}

// Gala has a third of the ballroom, and is ahead of Expo, which wants it whole.
pub fn two_events() -> Book {
  book_of([("Gala", booking("A", 10, 1)), ("Expo", booking("A-C", 10, 2))])
}

// The ballroom is held whole, between holds on two of its thirds.
pub fn three_events() -> Book {
  book_of([
    ("Gala", booking("A", 10, 1)),
    ("Expo", booking("A-C", 11, 2, setup_days: 1)),
    ("Chess", booking("C", 12, 1)),
  ])
}

// A book with no events, and room for any Wanted.
pub fn two_halls() -> Book {
  book_of([]).after(:add_hall(Hall { name: "Annex", rooms: 3 }))
}
