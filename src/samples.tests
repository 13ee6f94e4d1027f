// Helpers that the tests share.
import ./floor { Booking, Dates, Day, HallId, Lane, Room, Space }

// `rooms` is a letter or a range of them, such as "A-C".
pub fn booking(rooms: Str, opens: Int, days: Int, setup_days: Int = 0, hall: Int = 1) -> Booking {
  first_room = Room(Int(rooms[0] - 'A'))
  last_room = Room(Int(rooms[rooms.size - 1] - 'A'))
  Booking {
    space: Space { hall: HallId(hall), first_room, last_room },
    dates: Dates.checked(opens, days, setup_days) else panic("a sample's dates are in range"),
  }
}

pub fn lane(room: Str, day: Int) -> Lane {
  Lane { hall: HallId(1), room: Room(Int(room[0] - 'A')), day: Day(day) }
}
