// When a sale falls through, the clients whom it bumped are owed an offer in their old order.
import system { FakeDisk }
import ./desk { Desk, down, january_7 }

with Fs, Disk, FileInfo, FileControl = FakeDisk.new()

const go_to_march_10 = "1g2028-03-10\r"

// Auto, Crafts and Books stood in that order, and Auto was confirmed and then released. The cursor
// is at the top of their lane.
fn fallen_sale() -> Desk {
  var earlier = Desk.new(january_7)
  earlier.press("nHall\t1\r{go_to_march_10}nAuto\rnBooks\rnCrafts\r")
  expect earlier.press("+").contains("Crafts went ahead of Books.")
  expect earlier.press("3cy   ").contains("Nobody needs a call.")

  var desk = Desk.new(january_7)
  expect desk.press("{go_to_march_10}ry").contains("Released Auto.")
  desk.press("1")
  desk
}

test "the ladder shows bumped holds in the order that they stood in" {
  var desk = fallen_sale()
  rows = desk.screen().lines().filter(line => line.contains(" out ")).map(line => "{line}")
  expect rows.size == 2 and rows[0].contains("×Cra") and rows[1].contains("×Boo")
  expect desk.press("\r").contains("│ Crafts") and desk.press("\r{down}\r").contains("│ Books")
}
