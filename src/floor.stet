// Floor space and days: what a hold asks for, and when two holds ask for the same thing.
import time

pub type HallId = distinct Int

// A hall's rooms stand in a row and are lettered from A, which is room 0.
pub const max_rooms = 26
pub type Room = Int where 0 <= it < max_rooms

// A day is counted from 1 January 1970.
pub type Day = time.DayNumber
pub const earliest_day = -719_528
pub const latest_day = 2_932_896

pub const max_days = 366
pub type EventDays = Int where 1 <= it <= max_days
pub type SetupDays = Int where 0 <= it <= max_days

// One room on one day. This is the unit that holds line up for.
pub data Lane { hall: HallId, room: Room, day: Day }

// A room, or several neighboring rooms with the walls between them opened.
pub data Space { hall: HallId, first_room: Room, last_room: Room } where first_room <= last_room

// The setup days come just before the day that the event opens.
pub data Dates { opens: Day, days: EventDays, setup_days: SetupDays = 0 }
  where earliest_day <= opens - setup_days and opens + days - 1 <= latest_day

// Returns none if a number is out of range, or the dates run off the calendar.
pub fn Dates.checked(opens: Int, days: Int, setup_days: Int) -> Dates? {
  opening = try Day.of(opens)
  length = try EventDays.of(days)
  setup = try SetupDays.of(setup_days)
  if opening - setup < earliest_day or opening + length - 1 > latest_day { return none }
  Dates { opens: opening, days: length, setup_days: setup }
}

pub fn Dates.first_day(self) -> Day { @opens - @setup_days }

pub fn Dates.last_day(self) -> Day { @opens + @days - 1 }

pub data Booking { space: Space, dates: Dates }

// What it means to need a lane. The claims are written in terms of this, and the code isn't.
pub spec fn needs(booking: Booking, lane: Lane) -> Bool {
  lane.hall == booking.space.hall
    and booking.space.first_room <= lane.room <= booking.space.last_room
    and booking.dates.opens - booking.dates.setup_days <= lane.day
    and lane.day < booking.dates.opens + booking.dates.days
}

pub fn Booking.covers(self, lane: Lane) -> Bool {
  claim result == needs(self, lane)

  lane.hall == @space.hall
    and @space.first_room <= lane.room <= @space.last_room
    and @dates.first_day() <= lane.day <= @dates.last_day()
}

pub fn Booking.overlaps(self, other: Booking) -> Bool {
  claim result == any lane: Lane { needs(self, lane) and needs(other, lane) }

  // If they share any lane, they share this one.
  corner = Lane {
    hall: @space.hall,
    room: max(@space.first_room, other.space.first_room),
    day: max(@dates.first_day(), other.dates.first_day()),
  }

  @covers(corner) and other.covers(corner)
}

// Returns the lanes that both need, room by room and then day by day.
pub fn Booking.lanes_shared_with(self, other: Booking) -> List<Lane> {
  claim every lane: Lane {
    result.has(lane) == (needs(self, lane) and needs(other, lane))
  }

  claim result.all_distinct(lane => lane)

  if not @overlaps(other) { return [] }
  first_room = max(@space.first_room, other.space.first_room)
  last_room = min(@space.last_room, other.space.last_room)
  first_day = max(@dates.first_day(), other.dates.first_day())
  last_day = min(@dates.last_day(), other.dates.last_day())

  var lanes = List<Lane>()
  for room in first_room..last_room + 1 {
    for day in first_day..last_day + 1 {
      invariant every lane: Lane {
        is_done = lane.room < room or (lane.room == room and lane.day < day)
        lanes.has(lane) == (needs(self, lane) and needs(other, lane) and is_done)
      }

      lanes.push(Lane { hall: @space.hall, room, day })
    }
  }

  lanes
}

pub fn Booking.opening_lane(self) -> Lane {
  Lane { hall: @space.hall, room: @space.first_room, day: @dates.opens }
}

pub fn Lane.as_booking(self) -> Booking {
  Booking {
    space: Space { hall: @hall, first_room: @room, last_room: @room },
    dates: Dates { opens: @day, days: 1 },
  }
}
