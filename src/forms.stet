// What's typed into a form, and the changes that it stands for.
import time
import unicode
import ./book { Book, Change, Event, Hall, RoomCount }
import ./floor { Booking, Dates, Day, HallId, Lane, Room, Space, max_days, max_rooms }
import ./ladder { EventId, HoldId }
import ./words

pub table Field | label: Str   | hint: Str {
  hall_name     | "Name"       | "such as Grand Ballroom"
  room_count    | "Rooms"      | "how many it divides into"
  event         | "Event"      | ""
  client        | "Client"     | "whom to call"
  phone         | "Phone"      | ""
  hall          | "Hall"       | "its name, or the start of it"
  rooms         | "Rooms"      | "A or A-C, or blank for the whole hall"
  opens         | "Opens"      | "YYYY-MM-DD"
  days          | "Days"       | "not counting setup"
  setup_days    | "Setup days" | "before it opens"
}

pub type Purpose = new_hall | edit_hall(HallId) | new_event | new_hold(EventId) | edit_hold(HoldId)

pub data Form { title: Text, purpose: Purpose, values: Map<Field, Text> }

pub data Invalid { field: Field, message: Text }

pub fn new_hall() -> Form {
  Form {
    title: "New hall",
    purpose: :new_hall,
    values: Map.of_pairs([(Field.hall_name, Text()), (Field.room_count, Text())]),
  }
}

pub fn edit_hall(book: Book, id: HallId) -> Form {
  hall = book.halls[id]
  Form {
    title: "Edit hall",
    purpose: :edit_hall(id),
    values: Map.of_pairs([(Field.hall_name, hall.name), (Field.room_count, "{hall.rooms}")]),
  }
}

pub fn new_event(book: Book, lane: Lane) -> Form {
  values = event_values(Event { name: "" }) + booking_values(book, lane.as_booking())
  Form { title: "New event", purpose: :new_event, values: Map.of_pairs(values) }
}

// Another hold for an event starts with the dates of the one that it has.
pub fn new_hold(book: Book, beside: HoldId) -> Form {
  hold = book.hold(beside)
  Form {
    title: "Another hold for {book.event_of(beside).name}",
    purpose: :new_hold(hold.event),
    values: Map.of_pairs(booking_values(book, hold.booking)),
  }
}

pub fn edit_hold(book: Book, id: HoldId) -> Form {
  values = event_values(book.event_of(id)) + booking_values(book, book.hold(id).booking)
  Form { title: "Edit hold", purpose: :edit_hold(id), values: Map.of_pairs(values) }
}

fn event_values(event: Event) -> List<(Field, Text)> {
  [(:event, event.name), (:client, event.client), (:phone, event.phone)]
}

fn booking_values(book: Book, booking: Booking) -> List<(Field, Text)> {
  Booking { space, dates } = booking
  [
    (:hall, book.halls[space.hall].name),
    (:rooms, words.letters(space.first_room, space.last_room)),
    (:opens, "{time.Date.from_day_number(dates.opens)}"),
    (:days, "{dates.days}"),
    (:setup_days, "{dates.setup_days}"),
  ]
}

// Whether it still makes sense after someone else has changed the book.
pub fn Form.stands_alone(self) -> Bool { @purpose is :new_hall | :new_event }

// Returns the changes that the form asks for, and a description of them.
pub fn Form.read(self, book: Book) -> (Text, List<Change>) {
  match @purpose {
    :new_hall => {
      hall = @hall()
      ("Added {hall.name}.", [:add_hall(hall)])
    }
    :edit_hall(id) => {
      hall = @hall()
      ("Edited {hall.name}.", [:edit_hall(id, hall)])
    }
    :new_event => {
      event = @event()
      ("Placed a hold for {event.name}.", [:add_event(event, @booking(book))])
    }
    :new_hold(id) => ("Placed a hold for {book.events[id].name}.", [:add_hold(id, @booking(book))])
    :edit_hold(id) => {
      event = @event()
      booking = @booking(book)
      var changes: List<Change> = [:edit_event(book.hold(id).event, event)]

      // Correcting a phone number mustn't put a bumped hold back in line.
      if booking != book.hold(id).booking { changes.push(:move(id, booking)) }
      ("Edited {event.name}.", changes)
    }
  }
}

fn Form.event(self) -> Event {
  Event { name: @required(:event), client: @text(:client), phone: @text(:phone) }
}

fn Form.booking(self, book: Book) -> Booking {
  space = @space(book)
  dates = Dates.checked(
    @day(:opens),
    @number(:days, 1, max_days),
    @number(:setup_days, 0, max_days),
  ) else fail Invalid { field: :opens, message: "Those dates run off the calendar." }
  Booking { space, dates }
}

fn Form.space(self, book: Book) -> Space {
  hall = @named_hall(book)
  last_in_hall = Room(book.halls[hall].rooms - 1)
  typed = @text(:rooms).upper_ascii().replace(" ", "")
  if typed.is_empty() {
    return Space { hall, first_room: 0, last_room: last_in_hall }
  }

  (from, to) = typed.cut('-')
  if room_of(from) is some(first_room)
      and room_of(to else from) is some(last_room)
      and first_room <= last_room <= last_in_hall {
    return Space { hall, first_room, last_room }
  }

  fail Invalid {
    field: :rooms,
    message: "Rooms has to be a letter or a range, within {words.letters(0, last_in_hall)}.",
  }
}

fn room_of(letter: Str) -> Room? {
  if letter.size == 1 { Room.of(Int(letter[0]) - 65) } else { none }
}

fn Form.named_hall(self, book: Book) -> HallId {
  typed = unicode.name_key(@required(:hall))
  matches = book.halls.keys().filter(id => unicode.name_key(book.halls[id].name).starts_with(typed))
  if matches.first_where(id => unicode.name_key(book.halls[id].name) == typed) is some(id) {
    return id
  }

  if matches.size == 1 { return matches[0] }

  names = book.halls.map((_, hall) => hall.name).join(", ")
  fail Invalid { field: :hall, message: "Hall has to be one of: {names}." }
}

fn Form.day(self, field: Field) -> Day {
  date = time.Date.parse(@text(field))
    else fail Invalid { field, message: "{field.label} has to be a date, as YYYY-MM-DD." }
  date.day_number()
}

fn Form.hall(self) -> Hall {
  Hall { name: @required(:hall_name), rooms: RoomCount(@number(:room_count, 1, max_rooms)) }
}

fn Form.text(self, field: Field) -> Text {
  text = unicode.trim(@values[field])
  if text.chars.any(char => char.is_unsafe_to_print()) {
    fail Invalid { field, message: "{field.label} has a character that can't be shown." }
  }

  text
}

fn Form.required(self, field: Field) -> Text {
  text = @text(field)
  if text.is_empty() {
    fail Invalid { field, message: "{field.label} can't be blank." }
  }

  text
}

fn Form.number(self, field: Field, low: Int, high: Int) -> Int {
  if @text(field).to_int() is some(number) and low <= number <= high { return number }
  fail Invalid { field, message: "{field.label} has to be a number from {low} to {high}." }
}
