// What the screen shows, and what each key does.
import extra/term_ui as ui
import extra/tui { Key, Run, Style }
import ./app { App, Move, Question, Tab }
import ./book { Book }
import ./calendar
import ./cursor { Cursor }
import ./demo
import ./details { Line }
import ./floor { Day }
import ./forms { Form }
import ./ladder { EventId, HoldId, Standing }
import ./look
import ./nudge { Nudge }
import ./words

part view/ladder_tab
part view/moving
part view/calls_tab
part view/events_tab
part view/halls_tab
part view/dialogs
part view/help

// How often to look for what colleagues have saved.
const refresh_period = 2s

// This runs again after every key or timer, so change the state only inside a handler.
pub fn show(edit state: App, today: Day) {
  ui.intercept_keys(_ => {
    state.begin_key()
    false
  })

  if ui.every("refresh", refresh_period) { state.refresh() }

  if state.dialog is some(:move(move)) { return move_screen(edit state, move, today) }

  tab_bar(edit state)
  match state.tab {
    :ladder => ladder_tab(edit state, today)
    :calls => calls_tab(edit state, today)
    :events => events_tab(edit state, today)
    :halls => halls_tab(edit state)
  }

  if ui.is_pressed(:char('u'), help: "undo") { state.undo() }
  if ui.is_pressed(:char('!')) { state.recreate_file() }
  if ui.is_pressed(:char('q')) { ui.quit() }
  if ui.is_pressed(:char('?')) { state.dialog = :help }
  if state.dialog is none { status_line(state) } else { ui.label("") }
  open_dialog(edit state, today)
}

fn tab_bar(edit state: App) {
  var runs: List<Run> = [Run { text: " Hold Ladder  ", style: look.strong }]
  for at, tab in Tab.all {
    count = if tab is :calls { state.book.events_to_call().size } else { 0 }
    text = if count > 0 { " {at + 1} {tab.title} ({count}) " } else { " {at + 1} {tab.title} " }
    runs.push(Run {
      text,
      style: Style { reverse: tab == state.tab, color: if count > 0 { :yellow } else { :usual } },
    })

    if ui.is_pressed(:char(Char(u8(49 + at)))) { state.tab = tab }
  }

  ui.row(() => {
    ui.styled_text(runs, wraps: false, width: :fill)
    ui.label("? help   q quit ", style: look.muted)
  })
}

// The keys that act on a whole event, wherever it's selected.
fn event_keys(edit state: App, event: EventId, today: Day) {
  if ui.is_pressed(:char('c'), help: "confirm") { state.ask_to_confirm(event) }
  if ui.is_pressed(:char('r'), help: "release") { state.ask_to_release(event) }
  if ui.is_pressed(:char('h'), help: "challenge") { state.ask_for_deadline(event, today) }
}

fn status_line(state: App) {
  match state.notice {
    some(:done(message)) => ui.text(message, style: Style { color: :green })
    some(:problem(message)) => ui.text(message, style: look.warning)
    none => ui.key_help()
  }
}
