// When a sale falls through, the clients whom it bumped are owed an offer in their old order.
import system { FakeDisk }
import ./desk { Desk, clear, down, escape, open_on, right, saved, up }

with Fs, Disk, FileInfo, FileControl = FakeDisk.new()

const go_to_march_10 = "1g2028-03-10\r"

// Auto, Crafts and Books stood in that order, and Auto was confirmed and then released. The cursor
// is at the top of their lane.
fn fallen_sale() -> Desk {
  var earlier = open_on(7)
  earlier.press("nHall\t1\r{go_to_march_10}nAuto\rnBooks\rnCrafts\r")
  expect earlier.press("+").contains("Crafts went ahead of Books.")
  expect earlier.press("3cy   ").contains("Nobody needs a call.")

  var desk = open_on(7)
  expect desk.press("{go_to_march_10}ry").contains("Released Auto.")
  desk.press("1")
  desk
}

test "the ladder shows bumped holds in the order that they stood in" {
  var desk = fallen_sale()
  rows = desk.screen().lines().filter(line => line.contains(" out ")).map(line => "{line}")
  expect rows.size == 2 and rows[0].contains("×Cra") and rows[1].contains("×Boo")
  expect desk.press("\r").contains("│ Crafts") and desk.press("\r{down}\r").contains("│ Books")
}

test "the call and the sheet say who is owed the first offer" {
  var desk = fallen_sale()
  expect not desk.press("\r").contains("Offer it first")
  expect desk.press("{escape}{down}\r").contains("Offer it first to Crafts")

  expect desk.press("{escape}2").count("Offer it first to Crafts") == 1
  crafts = desk.press(" ")
  expect crafts.contains("Ticked off the call about Books.") and crafts.contains("open again")
  expect not crafts.contains("Offer it first")
}

test "a change in who is owed the first offer makes no call" {
  var desk = fallen_sale()
  expect desk.press("2  1ry").contains("Released Crafts.") and saved().events_to_call().is_empty()
  expect not desk.press("\r").contains("Offer it first")
}

test "a hold that's still bumped is owed no offer" {
  var desk = open_on(7)
  desk.press("nHall\t2\r{go_to_march_10}")
  for (name, rooms) in [("Auto", "A"), ("Darts", "B"), ("Crafts", "A-B"), ("Books", "A")] {
    desk.press("n{name}\t\t\t\t{clear}{rooms}\r")
  }

  calls = desk.press("3cy3{down}cy3{up}ry")
  expect calls.count("open again") == 1 and not calls.contains("Offer it first")
  screen = desk.press("1b")
  expect screen.contains("Books is back in line.") and screen.contains("★ first in line")
}

test "holds that are put back in their order ask nothing" {
  var desk = fallen_sale()
  expect desk.press("b").contains("Crafts is back in line.")
  expect desk.screen().contains("★ first in line")
  expect desk.press("{down}b").contains("Books is back in line.")
  expect desk.screen().contains("○ 2nd in line")
}

test "any key that puts a hold back out of its turn asks first" {
  var desk = fallen_sale()
  before = copy Fs.files["book.json"]
  keys = each("b", "m\r", "e\t\t555\t\t\t\t{clear}2\r")
  expect desk.press("{down}{keys}").contains("Offer it first to Crafts")
  expect not desk.press("n").contains("Offer it first") and Fs.files["book.json"] == before

  screen = desk.press("{keys}y")
  expect screen.contains("│Books") and screen.contains("★ first in line")
  expect desk.press("{down}b").contains("Crafts is back in line.")
  expect desk.screen().contains("○ 2nd in line")
}

test "a bumped hold moves to other floor without a question" {
  var desk = fallen_sale()
  expect desk.press("{down}m{right}\r").contains("Moved Books to Hall, 11 Mar 2028.")
}

test "a yes makes all of an edit, as one step" {
  var desk = fallen_sale()
  before = saved()
  screen = desk.press("{down}e\t\t555\t\t\t\t{clear}2\ry")
  expect screen.contains("Books · 555") and screen.contains("Hall, 10–11 Mar 2028")
  expect desk.press("u").contains("Undone: Edited Books.") and saved() == before
}
