// What the screen shows, and what each key does.
import extra/term_ui as ui
import extra/tui { Key, Run, Style }
import ./app { App, DatePrompt, DatePurpose, Move, Question, Tab }
import ./book { Book }
import ./calendar
import ./cursor { Cursor }
import ./demo
import ./details { Line, Section }
import ./floor { Day }
import ./forms { Form }
import ./ladder { EventId, HoldId, Standing }
import ./look
import ./nudge { Nudge }
import ./words

part view/ladder_tab
part view/moving
part view/calls_tab
part view/events_tab
part view/halls_tab
part view/challenges_tab
part view/dialogs
part view/help

// With the mouse left alone, a phone number can be selected and copied.
pub const options = ui.Options { uses_mouse: false }

// With Alt, these move by a word or cut one.
const word_keys: List<Key> = [:char('b'), :char('f'), :left, :right, :char('d'), :backspace]

// How often to look for what colleagues have saved.
const refresh_period = 2s

// On a narrower screen, the tabs need the room that the program's name would take.
const columns_for_name = 100

// This runs again after every key or timer, so change the state only inside a handler.
pub fn show(edit state: App, today: Day) {
  ui.intercept_keys(event => {
    // An Alt key does nothing, unless it's one that a text input knows. The message stays too.
    if event is :key(key, mods) and mods.has_alt { return not word_keys.has(key) }
    state.begin_key()
    false
  })

  if ui.every("refresh", refresh_period) { state.refresh() }

  if state.dialog is some(:move(move)) { return move_screen(edit state, move, today) }

  tab_bar(edit state, today)
  match state.tab {
    :ladder => ladder_tab(edit state, today)
    :calls => calls_tab(edit state, today)
    :events => events_tab(edit state, today)
    :halls => halls_tab(edit state)
    :challenges => challenges_tab(edit state, today)
  }

  if ui.is_pressed(:char('u'), help: "undo") { state.undo() }
  if ui.is_pressed(:char('!')) { state.recreate_file() }
  if ui.is_pressed(:char('q')) { ui.quit() }
  if ui.is_pressed(:char('?')) { state.dialog = :help }
  if state.dialog is none { status_line(state) } else { ui.label("") }
  open_dialog(edit state, today)
}

fn tab_bar(edit state: App, today: Day) {
  var runs = List<Run>()
  for at, tab in Tab.all {
    count = count_for(tab, state.book.value, today)
    text = if count > 0 { " {at + 1} {tab.title} ({count}) " } else { " {at + 1} {tab.title} " }
    runs.push(Run {
      text,
      style: Style { reverse: tab == state.tab, color: if count > 0 { :yellow } else { :usual } },
    })

    if ui.is_pressed(:char(Char(u8(49 + at)))) { state.tab = tab }
  }

  ui.with_size(height: :fixed(1), (columns, _) => ui.row(() => {
    if columns >= columns_for_name { ui.label(" Hold Ladder  ", style: look.strong) }
    ui.styled_text(runs, wraps: false)
    ui.label("? help   q quit ", style: look.muted, align: :right, width: :fill)
  }))
}

// How many things on a tab are waiting to be done.
fn count_for(tab: Tab, book: Book, today: Day) -> Int {
  match tab {
    :calls => book.events_to_call().size
    :challenges => book.challengers().count(event => book.progress_of(event, today) is :overdue)
    :ladder | :events | :halls => 0
  }
}

// The keys that act on a whole event, wherever it's selected.
fn event_keys(edit state: App, event: EventId, today: Day) {
  if ui.is_pressed(:char('c'), help: "confirm") { state.ask_to_confirm(event) }
  if ui.is_pressed(:char('r'), help: "release") { state.ask_to_release(event) }
  if ui.is_pressed(:char('h'), help: "challenge") { state.ask_for_deadline(event, today) }
}

fn status_line(state: App) {
  match state.message {
    some(:done(message)) => ui.text(message, style: Style { color: :green })
    some(:problem(message)) => ui.text(message, style: look.warning)
    none => ui.key_help()
  }
}
