part of view

const key_guide: [(Str, Str)] = [
  ("1 to 5", "the ladder, calls, events, halls and challenges"),
  ("Arrows", "days, rooms and ranks. Page Up and Page Down go by weeks"),
  ("t  g", "go to today, or to a date"),
  ("Enter", "the event's holds, and everyone ahead of them"),
  ("i", "in a list, the whole of this one. Up and Down scroll it"),
  ("n  a", "a new event here, or another hold for this event"),
  ("m  e", "move this hold with the arrows, or edit it in a form"),
  ("+  -", "trade ranks with the hold above or below, wherever they meet"),
  ("c  r  x", "confirm the event, release it, or release just this hold"),
  ("h", "challenge those ahead of this event, or change its deadline"),
  ("l  w", "on a challenge, let those ahead lapse, or withdraw it"),
  ("b", "put a bumped hold back in line, at the back"),
  ("o", "in the list of events, clear out those that are over"),
  ("u  q", "undo, or quit. Every change is saved as you make it"),
]

const mark_guide: [(Standing, Str)] = [
  (:confirmed, "confirmed"),
  (:first, "first for every room and day that it needs"),
  (:behind(2), "behind someone, if only in one room on one day"),
  (:bumped, "bumped by a confirmed event, and out of line"),
]

fn help_dialog(edit state: App) {
  scrolling_dialog("help", "Keys and marks", width: :fixed(74), () => {
    for (keys, meaning) in key_guide { guide_line(keys, look.strong, meaning) }
    ui.separator()
    for (standing, meaning) in mark_guide {
      kind = look.of(standing)
      guide_line("{kind.mark}Name {kind.fill}", Style { color: kind.color }, meaning)
    }

    guide_line("{look.notice_mark}○Name", Style {}, "on notice, as it's ahead of a challenger")
    guide_line("░░░░░░░", Style {}, "setup days, which take up the floor like any other")
    if ui.is_pressed(:escape, help: "close") or ui.is_pressed(:char('?')) { state.dialog = none }
    ui.key_help()
  })
}

fn guide_line(term: Str, style: Style, meaning: Str) {
  ui.row(() => {
    ui.label(term, style: style, width: :fixed(9))
    ui.text(meaning, width: :fill)
  })
}
