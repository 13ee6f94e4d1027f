part of view

const dialog_width = ui.Length.percent(90)

fn open_dialog(edit state: App, today: Day) {
  dialog = state.dialog else return
  match dialog {
    :event_sheet(event) =>
      sheet_dialog(edit state, "Event", details.of_event(state.book.value, event))
    :call_sheet(event) => sheet_dialog(edit state, "Call", details.call(state.book.value, event))
    :challenge_sheet(event) =>
      sheet_dialog(edit state, "Challenge", details.challenge(state.book.value, event, today))
    :question(question) => question_dialog(edit state, question, today)
    :form(form) => form_dialog(edit state, form)
    :date_prompt(prompt) => date_dialog(edit state, prompt, today)
    :help => help_dialog(edit state)
    :move(_) => {}  // It has a screen of its own.
  }
}

// If it's taller than the screen, the arrows scroll it, as well as Page Up and Page Down.
fn scrolling_dialog(
  name: Str,
  title: Str,
  width: ui.Length = dialog_width,
  gap: Size = 0,
  children: fn(),
) {
  ui.dialog(name, title, width: width, () => {
    ui.scroll("contents", height: :fit, () => ui.column(gap: gap, children))
  })
}

fn sheet_dialog(edit state: App, title: Str, lines: [Line]) {
  scrolling_dialog("sheet", title, () => {
    show_lines(lines)
    if ui.is_pressed(:escape, help: "close") or ui.is_pressed(:enter) { state.dialog = none }
    ui.key_help()
  })
}

fn question_dialog(edit state: App, question: Question, today: Day) {
  scrolling_dialog("question", "y for yes, n for no", gap: 1, () => {
    ui.text(question.title, style: look.strong)
    show_touched(question.touched)
    show_calls(question.calls)

    if ui.is_pressed(:char('y')) { state.agree(question, today) }
    if ui.is_pressed(:char('n')) or ui.is_pressed(:escape) { state.dialog = none }
  })
}

fn show_touched(sections: [Section]) {
  if sections.all(section => section.lines.is_empty()) { return }
  ui.column(() => {
    for section in sections {
      if section.lines.is_empty() { continue }
      if section.title_wraps {
        ui.styled_text([Run { text: section.title, style: look.warning }])
      } else {
        ui.label(section.title, style: look.warning)
      }

      show_lines(section.lines)
    }
  })
}

fn show_calls(lines: [Line]) {
  if lines.is_empty() {
    return ui.label("Nobody will need a call.", style: look.muted)
  }

  ui.column(() => {
    ui.label("You'll have these calls to make:", style: look.muted)
    show_lines(lines)
  })
}

fn show_lines(lines: [Line]) {
  for line in lines { ui.styled_text(line) }
}

fn form_dialog(edit state: App, before: Form) {
  ui.dialog("form", before.title, width: :fixed(64), () => {
    var form = copy before, is_submitted = false
    for field, edit value in form.values {
      ui.row(() => {
        ui.label(
          field.label,
          style: if ui.has_focus(field.name) { look.strong } else { look.muted },
          width: :fixed(12),
        )
        if ui.text_input(field.name, edit value, placeholder: field.hint) { is_submitted = true }
      })
    }

    state.dialog = :form(form)
    if is_submitted and state.submit(form) is some(at_fault) { ui.focus(at_fault.name) }
    if ui.is_pressed(:escape) { state.dialog = none }
    problem_or_hint(state, "Tab next field   Ctrl-U clear   Enter accept   Esc cancel")
  })
}

data PromptLayout {
  title: Text,
  question: Text? = none,
  width: ui.Length = :fixed(64),
  hint: Text = "Ctrl-U clear   Enter accept   Esc cancel",
}

fn prompt_layout(book: Book, purpose: DatePurpose) -> PromptLayout {
  match purpose {
    :go_to => PromptLayout {
      title: "Go to a date",
      width: :fixed(34),
      hint: "Enter go   Esc cancel",
    }
    :deadline(event) => PromptLayout {
      title: "Deadline",
      question: "By when must those ahead of {book.events[event].name} sign or release?",
    }
    :cutoff => PromptLayout {
      title: "Clear out events that are over",
      question: "Clear each event whose holds all ended before which date?",
    }
  }
}

fn date_dialog(edit state: App, before: DatePrompt, today: Day) {
  layout = prompt_layout(state.book.value, before.purpose)
  ui.dialog(layout.title, layout.title, width: layout.width, () => {
    if layout.question is some(question) { ui.text(question) }
    var prompt = copy before
    is_submitted = ui.text_input("date", edit prompt.typed, placeholder: "YYYY-MM-DD")
    state.dialog = :date_prompt(prompt)
    if is_submitted { state.submit_date(prompt, today) }
    if ui.is_pressed(:escape) { state.dialog = none }
    problem_or_hint(state, layout.hint)
  })
}

fn problem_or_hint(state: App, hint: Str) {
  ui.separator()
  if state.message is some(:problem(message)) {
    ui.text(message, style: look.warning)
  } else {
    ui.label(hint, style: look.muted)
  }
}
