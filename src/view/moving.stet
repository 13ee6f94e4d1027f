part of view

// The ladder as it would be after the move. If that's refused, the rooms and days are marked on the
// ladder as it is.
fn move_screen(edit state: App, move: Move, today: Day) {
  ui.label(" Moving {state.book.event_of(move.id).name}", style: Style {
    bold: true,
    color: :magenta,
  })

  book = if move.outcome is :allowed(next) { next } else { state.book }
  refused = if move.outcome is :refused(_) { some(move.booking) } else { none }

  var cursor = Cursor { day: today }
  cursor.go_to_lane(book.value, move.booking.opening_lane())
  cursor.settle(book.value, move.id)
  ui.canvas(
    (edit frame) => calendar.draw(edit frame, edit state.scroll, book.value, cursor, today, refused)
  )
  ui.panel("If it moves here", height: :fixed(listed_obstacles + 4), () => {
    match move.outcome {
      :allowed(_) => hold_details(book.value, move.id, "Finish the move to see them all.")
      :refused(reason) => {
        ui.label(words.booking(book.value, move.booking))
        ui.text(reason, style: look.warning)
      }
    }
  })

  ui.label("Arrows slide   w/W rooms   d/D days   s/S setup days   Enter move   Esc cancel")
  for (key, nudge) in nudge_keys {
    if ui.is_pressed(key) { state.nudge(move, nudge) }
  }

  if ui.is_pressed(:enter) { state.finish_move(move) }
  if ui.is_pressed(:escape) { state.dialog = none }
}

const nudge_keys: List<(Key, Nudge)> = [
  (:left, :slide_days(-1)),
  (:right, :slide_days(1)),
  (:up, :slide_rooms(-1)),
  (:down, :slide_rooms(1)),
  (:char('w'), :rooms(1)),
  (:char('W'), :rooms(-1)),
  (:char('d'), :days(1)),
  (:char('D'), :days(-1)),
  (:char('s'), :setup_days(1)),
  (:char('S'), :setup_days(-1)),
]
