// The cursor on the calendar: a room, a day, and one of the holds that are listed there.
import ./book { Book }
import ./floor { Day, HallId, Lane, Room }
import ./ladder { HoldId }

// `row` counts the rooms of all halls from the top, and `place` counts down a lane's holds.
pub data Cursor { day: Day, row: Size = 0, place: Size = 0 }

pub fn rooms(book: Book) -> List<(HallId, Room)> {
  var all = List<(HallId, Room)>()
  for id, hall in book.halls {
    for room in 0..hall.rooms { all.push((id, room)) }
  }

  all
}

// Bumped holds aren't in line, but they're listed below it so that they can be picked.
fn listed(book: Book, lane: Lane) -> List<HoldId> {
  book.ladder.line(lane) + book.ladder.bumped_from(lane)
}

// Returns none if there are no halls.
pub fn Cursor.lane(self, book: Book) -> Lane? {
  (hall, room) = try rooms(book).get(@row)
  Lane { hall, room, day: @day }
}

fn Cursor.holds(self, book: Book) -> List<HoldId> { listed(book, @lane(book) else return []) }

pub fn Cursor.hold(self, book: Book) -> HoldId? { @holds(book).get(@place) }

pub fn Cursor.down(edit self, book: Book) {
  if @place + 1 < @holds(book).size {
    @place += 1
  } else if @row + 1 < rooms(book).size {
    (@row, @place) = (@row + 1, 0)
  }
}

pub fn Cursor.up(edit self, book: Book) {
  if @place > 0 {
    @place -= 1
  } else if @row > 0 {
    @row -= 1
    @place = max(@holds(book).size - 1, 0)
  }
}

// It follows its hold from rank to rank, and stays put at the ends of the calendar.
pub fn Cursor.move_days(edit self, book: Book, days: Int) {
  followed = @hold(book)
  @day = Day.of(@day + days) else return
  @settle(book, followed)
}

// Goes to that hold if it's in the cursor's lane, and otherwise to the nearest place that exists.
pub fn Cursor.settle(edit self, book: Book, wanted: HoldId?) {
  @row = min(@row, max(rooms(book).size - 1, 0))
  holds = @holds(book)
  @place = holds.find_where(id => some(id) == wanted) else min(@place, max(holds.size - 1, 0))
}

// Stays in its room and on its hold, even if rooms above it have come or gone.
pub fn Cursor.carry_over(edit self, before: Book, after: Book) {
  followed = @hold(before)
  if rooms(before).get(@row) is some(room) { @row = rooms(after).find(room) else @row }
  @settle(after, followed)
}

pub fn Cursor.go_to_lane(edit self, book: Book, lane: Lane) {
  @row = rooms(book).find((lane.hall, lane.room)) else panic("a lane is in one of the halls")
  (@day, @place) = (lane.day, 0)
}

pub fn Cursor.go_to_hold(edit self, book: Book, id: HoldId) {
  booking = book.hold(id).booking
  if not (@lane(book) is some(lane) and booking.covers(lane)) {
    @go_to_lane(book, booking.opening_lane())
  }

  @settle(book, id)
}
