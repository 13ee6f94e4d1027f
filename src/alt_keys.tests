// A terminal sends Alt and a key as Esc and that key. Each test starts from the sample, filled on
// 7 January 2027.
import system { FakeDisk }
import extra/term_ui as ui
import ./desk { down, escape, home, left, page_down, right, sample, up }

with Fs, Disk, FileInfo, FileControl = FakeDisk.new()

fn alt(key: Str) -> Text { "\x1b{key}" }

test "Alt keys leave a form, the ladder and a question as they were" {
  var desk = sample()
  ladder = desk.press("cy3ry3{down}\r")
  expect ladder.contains("× open again  Ballroom A-C")
  before = copy Fs.files["book.json"]

  expect desk.press("e\t Jr{alt("b")}{alt("q")}").contains("Tom Okafor Jr")
  expect desk.press(alt("\x7f")).contains("Esc cancel")
  expect desk.press(escape) == ladder
  for key in ["b", "u", "q"] { expect desk.press(alt(key)) == ladder }

  question = desk.press("r")
  expect desk.press(alt("y")) == question and desk.is_asking()
  expect Fs.files["book.json"] == before and not desk.session.has_quit()
}

// The keys that lead to each screen, from a book with calls, a challenge and a hold that's open
// again. A screen that takes text has a hint that shows while it's open.
table Screen  | keys: Str      | hint: Str? {
  ladder      | "1"            | none
  refusal     | "1c"           | none
  calls       | "2"            | none
  events      | "3"            | none
  halls       | "4nAnnex\t1\r" | none
  challenges  | "5"            | none
  move        | "1m"           | none
  question    | "1r"           | none
  event_sheet | "1\r"          | none
  call_sheet  | "2i"           | none
  help        | "?"            | none
  search      | "3/Dental C"   | "Events"
  new_hall    | "4nAnnex\t1"   | "New hall"
  edit_hold   | "1e\t Jr"      | "Tab next field"
  go_to       | "1g2027-03-01" | "Go to a date"
  deadline    | "5h"           | "By when"
  cutoff      | "3o"           | "Clear each event"
}

// A terminal may send Alt with an arrow in either of these ways. Alt-Esc is in main.tests.
fn alt_keys() -> List<Text> {
  typed = List
    .filled_by(128, code => code)
    .filter(code => code != 27)
    .map(code => alt("{Char(u8(code))}"))
  arrows = ["A", "B", "C", "D", "F", "H"].map(end => "\x1b[1;3{end}")
  typed + arrows + [up, down, left, right, home, page_down, "é"].map(alt)
}

fn edits_text(key: Str) -> Bool { key == alt("d") or key == alt("\x7f") }

test "on any screen, an Alt key at most moves or edits within the text" {
  var desk = sample()
  desk.press("cy3ry3/Job\rh\ry3{escape}/Dental\r\r3{escape}")
  desk.session.resize((80, 16))
  screen = each(Screen.all)
  var shown = desk.press(screen.keys)
  expect screen.hint is none or shown.contains(screen.hint else "")
  (file, focus) = (copy Fs.files["book.json"], desk.session.focused_name())
  selected = ui.highlighted_text(desk.frame())
  for key in alt_keys() {
    after = desk.press(key)
    expect Fs.files["book.json"] == file and not desk.session.has_quit()
    expect desk.session.focused_name() == focus
    if screen.hint is some(hint) and edits_text(key) {
      expect after.contains(hint)
      shown = after
    } else {
      expect after == shown
      if screen.hint is none { expect ui.highlighted_text(desk.frame()) == selected }
    }
  }
}

test "Alt-B, Alt-F, Alt-D and Alt-Backspace move by a word or cut one" {
  var desk = sample()
  expect desk.press("e{alt("b")}Winter ").contains("Hospital Winter Gala")
  expect desk.press("{alt("d")}Ball{home}{alt("f")}{alt("\x7f")}City").contains("City Winter Ball ")
}
