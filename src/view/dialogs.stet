part of view

const dialog_width = ui.Length.percent(90)

fn open_dialog(edit state: App, today: Day) {
  dialog = state.dialog else return
  match dialog {
    :event_sheet(event) =>
      sheet_dialog(edit state, "Event", details.of_event(state.book.value, event))
    :call_sheet(event) => sheet_dialog(edit state, "Call", details.call(state.book.value, event))
    :challenge_sheet(event) =>
      sheet_dialog(edit state, "Challenge", details.challenge(state.book.value, event, today))
    :question(question) => question_dialog(edit state, question, today)
    :form(form) => form_dialog(edit state, form)
    :go_to(typed) => go_to_dialog(edit state, typed)
    :deadline(event, typed) => deadline_dialog(edit state, event, typed, today)
    :cutoff(typed) => cutoff_dialog(edit state, typed, today)
    :help => help_dialog(edit state)
    :move(_) => {}  // It has a screen of its own.
  }
}

// If it's taller than the screen, the arrows scroll it, as well as Page Up and Page Down.
fn scrolling_dialog(
  name: Str,
  title: Str,
  width: ui.Length = dialog_width,
  gap: Size = 0,
  children: fn(),
) {
  ui.dialog(name, title, width: width, () => {
    ui.scroll("contents", height: :fit, () => ui.column(gap: gap, children))
  })
}

fn sheet_dialog(edit state: App, title: Str, lines: [Line]) {
  scrolling_dialog("sheet", title, () => {
    show_lines(lines)
    if ui.is_pressed(:escape, help: "close") or ui.is_pressed(:enter) { state.dialog = none }
    ui.key_help()
  })
}

fn question_dialog(edit state: App, question: Question, today: Day) {
  scrolling_dialog("question", "y for yes, n for no", gap: 1, () => {
    ui.text(question.title, style: look.strong)
    section("That passes someone over:", look.warning, question.passed)
    if not question.effects.is_empty() { ui.column(() => show_lines(question.effects)) }
    section("You'll have these calls to make:", look.muted, question.calls)
    if question.calls.is_empty() { ui.label("Nobody will need a call.", style: look.muted) }

    if ui.is_pressed(:char('y')) { state.agree(question, today) }
    if ui.is_pressed(:char('n')) or ui.is_pressed(:escape) { state.dialog = none }
  })
}

fn section(title: Str, style: Style, lines: [Line]) {
  if lines.is_empty() { return }
  ui.column(() => {
    ui.label(title, style: style)
    show_lines(lines)
  })
}

fn show_lines(lines: [Line]) {
  for line in lines { ui.styled_text(line) }
}

fn form_dialog(edit state: App, before: Form) {
  ui.dialog("form", before.title, width: :fixed(64), () => {
    var form = copy before, is_submitted = false
    for field, edit value in form.values {
      ui.row(() => {
        ui.label(
          field.label,
          style: if ui.has_focus(field.name) { look.strong } else { look.muted },
          width: :fixed(12),
        )
        if ui.text_input(field.name, edit value, placeholder: field.hint) { is_submitted = true }
      })
    }

    state.dialog = :form(form)
    if is_submitted and state.submit(form) is some(at_fault) { ui.focus(at_fault.name) }
    if ui.is_pressed(:escape) { state.dialog = none }
    problem_or_hint(state, "Tab next field   Ctrl-U clear   Enter accept   Esc cancel")
  })
}

fn go_to_dialog(edit state: App, before: Str) {
  ui.dialog("go to", "Go to a date", width: :fixed(34), () => {
    var typed: Text = before
    is_submitted = ui.text_input("date", edit typed, placeholder: "YYYY-MM-DD")
    state.dialog = :go_to(typed)
    if is_submitted { state.go_to(typed) }
    if ui.is_pressed(:escape) { state.dialog = none }
    problem_or_hint(state, "Enter go   Esc cancel")
  })
}

fn deadline_dialog(edit state: App, event: EventId, before: Str, today: Day) {
  ui.dialog("deadline", "Deadline", width: :fixed(64), () => {
    ui.text("By when must those ahead of {state.book.events[event].name} sign or release?")
    var typed: Text = before
    is_submitted = ui.text_input("date", edit typed, placeholder: "YYYY-MM-DD")
    state.dialog = :deadline(event, typed)
    if is_submitted { state.ask_to_challenge(event, typed, today) }
    if ui.is_pressed(:escape) { state.dialog = none }
    problem_or_hint(state, "Ctrl-U clear   Enter accept   Esc cancel")
  })
}

fn cutoff_dialog(edit state: App, before: Str, today: Day) {
  ui.dialog("cutoff", "Clear out events that are over", width: :fixed(64), () => {
    ui.text("Clear each event whose holds all ended before which date?")
    var typed: Text = before
    is_submitted = ui.text_input("date", edit typed, placeholder: "YYYY-MM-DD")
    state.dialog = :cutoff(typed)
    if is_submitted { state.ask_to_clear(typed, today) }
    if ui.is_pressed(:escape) { state.dialog = none }
    problem_or_hint(state, "Ctrl-U clear   Enter accept   Esc cancel")
  })
}

fn problem_or_hint(state: App, hint: Str) {
  ui.separator()
  if state.message is some(:problem(message)) {
    ui.text(message, style: look.warning)
  } else {
    ui.label(hint, style: look.muted)
  }
}
