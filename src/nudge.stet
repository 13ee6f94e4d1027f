// The small steps by which a hold is moved from the keyboard.
import ./book { Book }
import ./floor { Booking, Dates, Room, Space }

pub type Step = Int where it == 1 or it == -1

pub type Nudge = slide_days(Step) | slide_rooms(Step) | days(Step) | setup_days(Step) | rooms(Step)

// Returns none if the hold can't go any further that way.
pub fn Nudge.apply(self, book: Book, booking: Booking) -> Booking? {
  Booking { space, dates } = booking
  Dates { opens, days, setup_days } = dates
  match self {
    :slide_days(step) => Booking { space, dates: try Dates.checked(opens + step, days, setup_days) }
    :days(step) => Booking { space, dates: try Dates.checked(opens, days + step, setup_days) }
    :setup_days(step) => Booking { space, dates: try Dates.checked(opens, days, setup_days + step) }
    :slide_rooms(step) => {
      slid = with_rooms(book, space, space.first_room + step, space.last_room + step)
      Booking { space: try (slid else in_next_hall(book, space, step)), dates }
    }
    :rooms(step) => {
      // At the end of the hall, it grows the other way.
      resized = with_rooms(book, space, space.first_room, space.last_room + step)
      grown_back = if step > 0 {
        with_rooms(book, space, space.first_room - 1, space.last_room)
      } else {
        none
      }

      Booking { space: try (resized else grown_back), dates }
    }
  }
}

fn with_rooms(book: Book, space: Space, first: Int, last: Int) -> Space? {
  if not 0 <= first <= last < book.halls[space.hall].rooms { return none }
  Space { hall: space.hall, first_room: Room(first), last_room: Room(last) }
}

// It enters at the near end, and takes the whole hall if that has fewer rooms than it had.
fn in_next_hall(book: Book, space: Space, step: Step) -> Space? {
  ids = book.halls.keys()
  hall = try ids.get((ids.find(space.hall) else panic("a hold is in one of the halls")) + step)
  rooms = book.halls[hall].rooms
  width = min(space.last_room - space.first_room + 1, rooms)
  first = if step > 0 { 0 } else { rooms - width }
  Space { hall, first_room: Room(first), last_room: Room(first + width - 1) }
}
