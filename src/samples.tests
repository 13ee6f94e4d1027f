// Helpers that the tests share.
import ./floor { Booking, Dates, Day, HallId, Lane, Room, Space }
import ./ladder { EventId, Ladder }

// `rooms` is a letter or a range of them, such as "A-C".
pub fn booking(rooms: Str, opens: Int, days: Int, setup_days: Int = 0, hall: Int = 1) -> Booking {
  first_room = Room(Int(rooms[0] - 'A'))
  last_room = Room(Int(rooms[rooms.size - 1] - 'A'))
  Booking {
    space: Space { hall: HallId(hall), first_room, last_room },
    dates: Dates.checked(opens, days, setup_days) else panic("a sample's dates are in range"),
  }
}

pub fn lane(room: Str, day: Int) -> Lane {
  Lane { hall: HallId(1), room: Room(Int(room[0] - 'A')), day: Day(day) }
}

// Places a hold for each booking, each for an event of its own. Both are numbered from 1.
pub fn ladder_of(bookings: [Booking]) -> Ladder {
  var ladder = Ladder.new()
  for at, wanted in bookings { _ = ladder.place(EventId(at + 1), wanted) }
  ladder
}

// A world that's small enough for generated holds to run into each other.
pub type Event = Int where 1 <= it <= 6
pub type Third = Int where 0 <= it <= 2
pub type Opening = Int where 1 <= it <= 5
pub type Length = Int where 1 <= it <= 3
pub type Setup = Int where 0 <= it <= 2

pub data Wanted {
  one_room: Third,
  other_room: Third,
  opens: Opening,
  days: Length,
  setup_days: Setup,
}

pub fn Wanted.booking(self) -> Booking {
  Booking {
    space: Space {
      hall: HallId(1),
      first_room: min(@one_room, @other_room),
      last_room: max(@one_room, @other_room),
    },
    dates: Dates { opens: @opens, days: @days, setup_days: @setup_days },
  }
}

// Two cases place a hold, so that the ladder fills up faster than it empties.
pub type Step =
  | place(Event, Wanted)
  | place_more(Event, Wanted)
  | move(u8, Wanted)
  | trade(u8, u8)
  | confirm(Event)
  | release(Event)
  | release_hold(u8)

pub fn pick<T: Copy>(items: [T], choice: u8) -> T? {
  if items.is_empty() { none } else { items[Int(choice) % items.size] }
}
