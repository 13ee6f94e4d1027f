part of view

const event_columns = [
  ui.TableColumn { title: "Opens", width: :fixed(11), align: :right },
  ui.TableColumn { title: "Event", width: :weighted(2) },
  ui.TableColumn { title: "Standing", width: :fixed(15) },
  ui.TableColumn { title: "Ahead of it", width: :weighted(3) },
]

fn events_tab(edit state: App, today: Day) {
  book = state.book
  events = book.events_matching(state.search)
  ui.panel("Events", height: :fill, () => {
    if state.is_searching {
      search_box(edit state)
    } else if not state.search.is_empty() {
      ui.label("Only those with \"{state.search}\". Esc shows all.", style: look.strong)
    }

    if events.is_empty() { return ui.text("No events.", style: look.muted) }
    state.event_row = ui.table_list(
      "events",
      event_columns,
      events.size,
      state.event_row,
      takes_focus: false,
      (row, column) => event_cell(book.value, events[row], column),
    )
  })

  if ui.is_pressed(:char('/'), help: "find") { state.is_searching = true }
  if ui.is_pressed(:escape) { (state.search, state.is_searching) = ("", false) }
  if ui.is_pressed(:char('o'), help: "clear") { state.ask_for_cutoff(today) }
  event = events.get(state.event_row) else return
  if ui.is_pressed(:enter, help: "show on the ladder") { state.show_on_ladder(event) }
  if ui.is_pressed(:char('i'), help: "details") { state.dialog = :event_sheet(event) }
  event_keys(edit state, event, today)
}

fn search_box(edit state: App) {
  if ui.text_input(
    "search",
    edit state.search,
    placeholder: "an event, a client or a phone number",
  ) {
    state.is_searching = false
  }
}

fn event_cell(book: Book, event: EventId, column: Size) {
  match column {
    0 => ui.label(words.date(book.hold(book.holds_of(event)[0]).booking.dates.opens), align: :right)
    1 => ui.label(book.events[event].name)
    2 => ui.styled_text([look.badge(book.standing_of(event))], wraps: false)
    else => ui.label(book.events_in_the_way(event).map(other => book.events[other].name).join(", "))
  }
}
