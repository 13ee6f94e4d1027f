// Moving a hold among rooms, days and ranks.
part of app

// A move that's being tried out. The hold keeps its places until it's finished.
pub data Move { id: HoldId, booking: Booking, outcome: Outcome }

pub type Outcome = allowed(Frozen<Book>) | refused(Text)

pub fn App.try_move(edit self, id: HoldId, booking: Booking) {
  outcome = Outcome.allowed(Frozen.of(@preview([:move(id, booking)]))) catch refused {
    Outcome.refused(refused.message)
  }

  @dialog = :move(Move { id, booking, outcome })
}

pub fn App.nudge(edit self, move: Move, nudge: Nudge) {
  if nudge.apply(@book.value, move.booking) is some(booking) { @try_move(move.id, booking) }
}

pub fn App.finish_move(edit self, move: Move) {
  if move.outcome is :refused(_) { return }
  @dialog = none
  description =
    "Moved {@book.event_of(move.id).name} to {words.booking(@book.value, move.booking)}."
  if @perform(description, [:move(move.id, move.booking)]) {
    @cursor.go_to_hold(@book.value, move.id)
  }
}

pub fn App.put_back_in_line(edit self, id: HoldId) {
  @perform("{@book.event_of(id).name} is back in line.", [:move(id, @book.hold(id).booking)])
}

pub type Direction = up | down

// Trades the selected hold with its neighbor in the cursor's lane, wherever the two meet.
pub fn App.rerank(edit self, direction: Direction) {
  lane = @cursor.lane(@book.value) else return
  id = @selected_hold() else return
  line = @book.ladder.line(lane)
  place = line.find(id) else return @complain("A bumped hold isn't in line.")
  front = match direction {
    :up => place - 1
    :down => place
  }

  if front < 0 {
    return @complain("Nobody is ahead of it in this room on this day.")
  }

  if front + 1 == line.size {
    return @complain("Nobody is behind it in this room on this day.")
  }

  (falling, rising) = (line[front], line[front + 1])
  description = "{@book.event_of(rising).name} went ahead of {@book.event_of(falling).name}."
  @perform(description, [:trade_places(rising, falling)])
}
