part of view

fn challenges_tab(edit state: App, today: Day) {
  book = state.book
  events = book.challengers()
  ui.panel("Challenges, by deadline", height: :fill, () => {
    if events.is_empty() {
      return ui.text("No challenges. Press h on an event that's behind someone.", style: look.muted)
    }

    state.challenge_row = ui.list("challenges", events.size, state.challenge_row, row => {
      ui.column(() => show_lines(details.challenge(book.value, events[row], today)))
    })
  })

  event = events.get(state.challenge_row) else return
  if ui.is_pressed(:char('h'), help: "deadline") { state.ask_for_deadline(event, today) }
  if ui.is_pressed(:char('c'), help: "confirm") { state.ask_to_confirm(event) }
  if ui.is_pressed(:char('l'), help: "lapse") { state.ask_to_lapse(event, today) }
  if ui.is_pressed(:char('w'), help: "withdraw") { state.ask_to_withdraw(event) }
  if ui.is_pressed(:enter, help: "ladder") { state.show_on_ladder(event) }
  if ui.is_pressed(:char('i'), help: "all") { state.dialog = :challenge_sheet(event) }
}
