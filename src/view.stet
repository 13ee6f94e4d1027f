// What the screen shows, and what each key does.
import extra/term_ui as ui
import ./app { App }
import ./book { Book }
import ./calendar
import ./details { Line }
import ./floor { Day }
import ./ladder { EventId, HoldId }
import ./look
import ./words

part view/ladder_tab, view/dialogs

// This runs again after every key or timer, so change the state only inside a handler.
pub fn show(edit state: App, today: Day) {
  ui.label(" Hold Ladder", style: look.strong)
  ladder_tab(edit state, today)
  if ui.is_pressed(:char('q'), help: "quit") { ui.quit() }
  ui.key_help()
  open_dialog(edit state)
}
