part of view

// How many of those ahead the panel names. Enter shows them all.
const listed_obstacles = 3

fn ladder_tab(edit state: App, today: Day) {
  book = state.book
  lane = state.cursor.lane(book.value) else return welcome(edit state, today)
  ui.canvas(
    (edit frame) => calendar.draw(edit frame, edit state.scroll, book.value, state.cursor, today)
  )
  selected = state.selected_hold()
  ui.panel(words.lane(book.value, lane), height: :fixed(listed_obstacles + 4), () => {
    if selected is some(id) {
      hold_details(book.value, id, "Press Enter to see them all.")
    } else {
      ui.label("Nobody holds this.", style: look.muted)
    }
  })

  cursor_keys(edit state, today)
  if ui.is_pressed(:char('n'), help: "new") {
    state.dialog = :form(forms.new_event(book.value, lane))
  }

  if selected is some(id) { hold_keys(edit state, id, today) }
}

fn welcome(edit state: App, today: Day) {
  ui.panel("Welcome", height: :fill, padding: (2, 1), () => {
    ui.text(
      "There are no halls yet. Press n to add your first, or s to fill this book with a sample."
    )
  })

  if ui.is_pressed(:char('s'), help: "sample") {
    state.perform("Filled the book with a sample.", demo.changes(today))
  }

  if ui.is_pressed(:char('n'), help: "new hall") {
    state.tab = :halls
    state.dialog = :form(forms.new_hall())
  }
}

fn hold_keys(edit state: App, id: HoldId, today: Day) {
  event = state.book.hold(id).event
  is_bumped = state.book.hold(id).status is :bumped
  if ui.is_pressed(:char('+'), help: if is_bumped { "" } else { "raise" })
      or ui.is_pressed(:char('=')) {
    state.rerank(:up)
  }

  if ui.is_pressed(:char('-'), help: if is_bumped { "" } else { "lower" }) { state.rerank(:down) }
  if ui.is_pressed(:char('m'), help: "move") { state.try_move(id, state.book.hold(id).booking) }
  event_keys(edit state, event, today)
  if ui.is_pressed(:char('e')) { state.dialog = :form(forms.edit_hold(state.book.value, id)) }
  if ui.is_pressed(:char('a')) { state.dialog = :form(forms.new_hold(state.book.value, id)) }
  if is_bumped and ui.is_pressed(:char('b'), help: "back in line") { state.put_back_in_line(id) }
  if ui.is_pressed(:char('x')) { state.ask_to_release_hold(id) }
  if ui.is_pressed(:enter) { state.dialog = :event_sheet(event) }
}

fn hold_details(book: Book, id: HoldId, advice: Str) {
  ui.styled_text(details.heading(book.event_of(id)), wraps: false)
  ui.styled_text(details.summary(book, id), wraps: false)
  obstacles = details.obstacles(book, id)
  shown = if obstacles.size > listed_obstacles { listed_obstacles - 1 } else { obstacles.size }
  for line in obstacles[..shown] { ui.styled_text(line, wraps: false) }
  if shown < obstacles.size {
    ui.label("  and {obstacles.size - shown} more. {advice}", style: look.muted)
  }
}

fn cursor_keys(edit state: App, today: Day) {
  book = state.book
  if ui.is_pressed(:up) { state.cursor.up(book.value) }
  if ui.is_pressed(:down) { state.cursor.down(book.value) }
  if ui.is_pressed(:left) { state.cursor.move_days(book.value, -1) }
  if ui.is_pressed(:right) { state.cursor.move_days(book.value, 1) }
  if ui.is_pressed(:page_up) { state.cursor.move_days(book.value, -7) }
  if ui.is_pressed(:page_down) { state.cursor.move_days(book.value, 7) }
  if ui.is_pressed(:char('g')) { state.ask_where_to_go() }
  if ui.is_pressed(:char('t')) { state.cursor.move_days(book.value, today - state.cursor.day) }
}
