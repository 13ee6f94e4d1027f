// The small steps by which a hold is moved from the keyboard.
import ./book { Book }
import ./floor { Booking, Dates, Room, Space }

pub type Delta = Int where it == 1 or it == -1

pub type Nudge =
  | slide_days(Delta)
  | slide_rooms(Delta)
  | days(Delta)
  | setup_days(Delta)
  | rooms(Delta)

// Returns none if the hold can't go any further that way.
pub fn Nudge.apply(self, book: Book, booking: Booking) -> Booking? {
  Booking { space, dates } = booking
  Dates { opens, days, setup_days } = dates
  match self {
    :slide_days(delta) => Booking {
      space,
      dates: try Dates.checked(opens + delta, days, setup_days),
    }
    :days(delta) => Booking { space, dates: try Dates.checked(opens, days + delta, setup_days) }
    :setup_days(delta) => Booking {
      space,
      dates: try Dates.checked(opens, days, setup_days + delta),
    }
    :slide_rooms(delta) => {
      slid = with_rooms(book, space, space.first_room + delta, space.last_room + delta)
      Booking { space: try (slid else in_next_hall(book, space, delta)), dates }
    }
    :rooms(delta) => {
      // At the end of the hall, it grows the other way.
      resized = with_rooms(book, space, space.first_room, space.last_room + delta)
      grown_back = if delta > 0 {
        with_rooms(book, space, space.first_room - 1, space.last_room)
      } else {
        none
      }

      Booking { space: try (resized else grown_back), dates }
    }
  }
}

fn with_rooms(book: Book, space: Space, first: Int, last: Int) -> Space? {
  if not 0 <= first <= last < book.halls[space.hall].rooms { return none }
  Space { hall: space.hall, first_room: Room(first), last_room: Room(last) }
}

// It enters at the near end, and takes the whole hall if that has fewer rooms than it had.
fn in_next_hall(book: Book, space: Space, delta: Delta) -> Space? {
  ids = book.halls.keys()
  hall = try ids.get((ids.find(space.hall) else panic("a hold is in one of the halls")) + delta)
  rooms = book.halls[hall].rooms
  width = min(space.last_room - space.first_room + 1, rooms)
  first = if delta > 0 { 0 } else { rooms - width }
  Space { hall, first_room: Room(first), last_room: Room(first + width - 1) }
}
