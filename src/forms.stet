// What's typed into a form, and the changes that it stands for.
import unicode
import ./book { Book, Change, Hall, RoomCount }
import ./floor { HallId, max_rooms }

pub table Field | label: Str | hint: Str {
  hall_name     | "Name"     | "such as Grand Ballroom"
  room_count    | "Rooms"    | "how many it divides into"
}

pub type Purpose = new_hall | edit_hall(HallId)

pub data Form { title: Text, purpose: Purpose, values: Map<Field, Text> }

pub data Invalid { field: Field, message: Text }

pub fn new_hall() -> Form {
  Form {
    title: "New hall",
    purpose: :new_hall,
    values: Map.of_pairs([(Field.hall_name, Text()), (Field.room_count, Text())]),
  }
}

pub fn edit_hall(book: Book, id: HallId) -> Form {
  hall = book.halls[id]
  Form {
    title: "Edit hall",
    purpose: :edit_hall(id),
    values: Map.of_pairs([(Field.hall_name, hall.name), (Field.room_count, "{hall.rooms}")]),
  }
}

// Whether it still makes sense after someone else has changed the book.
pub fn Form.stands_alone(self) -> Bool { @purpose is :new_hall }

// Returns the changes that the form asks for, and a description of them.
pub fn Form.read(self) -> (Text, List<Change>) {
  match @purpose {
    :new_hall => {
      hall = @hall()
      ("Added {hall.name}.", [:add_hall(hall)])
    }
    :edit_hall(id) => {
      hall = @hall()
      ("Edited {hall.name}.", [:edit_hall(id, hall)])
    }
  }
}

fn Form.hall(self) -> Hall {
  Hall { name: @required(:hall_name), rooms: RoomCount(@number(:room_count, 1, max_rooms)) }
}

fn Form.text(self, field: Field) -> Text {
  text = unicode.trim(@values[field])
  if text.chars.any(char => char.is_unsafe_to_print()) {
    fail Invalid { field, message: "{field.label} has a character that can't be shown." }
  }

  text
}

fn Form.required(self, field: Field) -> Text {
  text = @text(field)
  if text.is_empty() {
    fail Invalid { field, message: "{field.label} can't be blank." }
  }

  text
}

fn Form.number(self, field: Field, low: Int, high: Int) -> Int {
  if @text(field).to_int() is some(number) and low <= number <= high { return number }
  fail Invalid { field, message: "{field.label} has to be a number from {low} to {high}." }
}
