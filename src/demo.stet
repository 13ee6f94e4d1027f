// A small convention center to try the program on.
import ./book { Change, Event, Hall }
import ./floor { Booking, Dates, Day, HallId, Room, Space }
import ./ladder { EventId }

// The ids that an empty book gives out.
const ballroom = HallId(1)
const exhibit_hall = HallId(2)
const theater = HallId(3)
const dental_congress = EventId(2)
const boat_show = EventId(5)

// Returns the changes that fill an empty book, with events in the two weeks from today.
pub fn changes(today: Day) -> List<Change> {
  [
    :add_hall(Hall { name: "Ballroom", rooms: 3 }),
    :add_hall(Hall { name: "Exhibit Hall", rooms: 2 }),
    :add_hall(Hall { name: "Theater", rooms: 1 }),
    :add_event(event("Hospital Gala", "Ines Duarte", 1), on(ballroom, 0, 0, today + 1, 2, 1)),
    :add_event(event("Dental Congress", "Tom Okafor", 2), on(ballroom, 0, 2, today + 2, 3, 1)),
    :add_event(event("Chess Open", "Mira Levin", 3), on(ballroom, 2, 2, today + 3, 3, 0)),
    :add_event(event("Park Wedding", "Jo Park", 4), on(ballroom, 1, 2, today + 3, 2, 0)),
    :add_event(event("Boat Show", "Sam Reyes", 5), on(exhibit_hall, 0, 1, today + 7, 3, 2)),
    :add_hold(dental_congress, on(exhibit_hall, 0, 0, today + 2, 3, 1)),
    :add_event(event("Job Fair", "Ada Novak", 6), on(exhibit_hall, 0, 1, today + 1, 2, 0)),
    :add_event(event("Jazz Nights", "Lee Amari", 7), on(theater, 0, 0, today + 5, 3, 1)),
    :confirm(boat_show),
    :tick_off(boat_show, today),
  ]
}

fn event(name: Str, client: Str, number: Int) -> Event {
  Event { name, client, phone: "555-010{number}" }
}

fn on(
  hall: HallId,
  first_room: Room,
  last_room: Room,
  opens: Int,
  days: Int,
  setup_days: Int,
) -> Booking {
  Booking {
    space: Space { hall, first_room, last_room },
    dates: Dates.checked(opens, days, setup_days)
      else panic("today is far from the calendar's ends"),
  }
}
