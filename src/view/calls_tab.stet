part of view

fn calls_tab(edit state: App, today: Day) {
  book = state.book
  events = book.events_to_call()
  ui.panel("Clients to call: Space ticks one off", height: :fill, () => {
    if events.is_empty() { return ui.text("Nobody needs a call.", style: look.muted) }
    state.call_row = ui.list("calls", events.size, state.call_row, row => {
      ui.column(() => show_lines(details.call(book.value, events[row])))
    })
  })

  event = events.get(state.call_row) else return
  if ui.is_pressed(:char(' '), help: "called") { state.tick_off(event, today) }
  if ui.is_pressed(:enter, help: "show on the ladder") { state.show_on_ladder(event) }

  // The list can't scroll within a call that's taller than the screen.
  if ui.is_pressed(:char('i'), help: "whole call") { state.dialog = :call_sheet(event) }
}
