part of view

const dialog_width = ui.Length.percent(90)

fn open_dialog(edit state: App) {
  dialog = state.dialog else return
  match dialog {
    :event_sheet(event) => event_sheet(edit state, event)
  }
}

fn event_sheet(edit state: App, event: EventId) {
  ui.dialog("event", "Event", width: dialog_width, () => {
    for line in details.of_event(state.book.value, event) { ui.styled_text(line) }
    if ui.is_pressed(:escape, help: "close") or ui.is_pressed(:enter) { state.dialog = none }
    ui.key_help()
  })
}
