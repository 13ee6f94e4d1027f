// A terminal sends Alt and a key as Esc and that key. Each test starts from the sample, filled on
// 7 January 2027.
import system { FakeDisk }
import ./desk { Desk, down, escape, january_7 }

with Fs, Disk, FileInfo, FileControl = FakeDisk.new()

fn alt(key: Str) -> Text { "\x1b{key}" }

test "Alt keys leave a form, the ladder and a question as they were" {
  var desk = Desk.new(january_7)
  ladder = desk.press("scy3ry3{down}\r")
  expect ladder.contains("× open again  Ballroom A-C")
  before = copy Fs.files["book.json"]

  expect desk.press("e\t Jr{alt("b")}{alt("q")}").contains("Tom Okafor Jr")
  expect desk.press(alt("\x7f")).contains("Esc cancel")
  expect desk.press(escape) == ladder
  for key in ["b", "u", "q"] { expect desk.press(alt(key)) == ladder }

  question = desk.press("r")
  expect desk.press(alt("y")) == question and desk.is_asking()
  expect Fs.files["book.json"] == before and not desk.session.has_quit()
}
