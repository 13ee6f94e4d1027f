part of view

const dialog_width = ui.Length.percent(90)

fn open_dialog(edit state: App) {
  dialog = state.dialog else return
  match dialog {
    :event_sheet(event) => event_sheet(edit state, event)
    :question(question) => question_dialog(edit state, question)
  }
}

fn event_sheet(edit state: App, event: EventId) {
  ui.dialog("event", "Event", width: dialog_width, () => {
    for line in details.of_event(state.book.value, event) { ui.styled_text(line) }
    if ui.is_pressed(:escape, help: "close") or ui.is_pressed(:enter) { state.dialog = none }
    ui.key_help()
  })
}

fn question_dialog(edit state: App, question: Question) {
  ui.dialog("question", "y for yes, n for no", width: dialog_width, gap: 1, () => {
    ui.text(question.title, style: look.strong)
    ui.column(() => {
      ui.label(
        if question.calls.is_empty() {
          "Nobody will need a call."
        } else {
          "You'll have these calls to make:"
        },
        style: look.muted,
      )
      for line in question.calls { ui.styled_text(line) }
    })

    if ui.is_pressed(:char('y')) { state.agree(question) }
    if ui.is_pressed(:char('n')) or ui.is_pressed(:escape) { state.dialog = none }
  })
}
