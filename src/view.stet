// What the screen shows, and what each key does.
import extra/term_ui as ui
import extra/tui { Style }
import ./app { App }
import ./book { Book }
import ./calendar
import ./details { Line }
import ./floor { Day }
import ./ladder { EventId, HoldId }
import ./look
import ./words

part view/ladder_tab, view/dialogs

// How often to look for what colleagues have saved.
const refresh_period = 2s

// This runs again after every key or timer, so change the state only inside a handler.
pub fn show(edit state: App, today: Day) {
  // A notice stays until the next key.
  ui.intercept_keys(_ => {
    state.notice = none
    false
  })

  if ui.every("refresh", refresh_period) { state.refresh() }

  ui.label(" Hold Ladder", style: look.strong)
  ladder_tab(edit state, today)
  if ui.is_pressed(:char('u'), help: "undo") { state.undo() }
  if ui.is_pressed(:char('q'), help: "quit") { ui.quit() }
  status_line(state)
  open_dialog(edit state)
}

fn status_line(state: App) {
  match state.notice {
    some(:done(message)) => ui.text(message, style: Style { color: :green })
    some(:problem(message)) => ui.text(message, style: look.warning)
    none => ui.key_help()
  }
}
