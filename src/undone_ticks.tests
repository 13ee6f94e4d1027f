// A tick that's undone may have been a real call, or a slip. Each test starts from the sample,
// filled on 7 January 2027.
import system { FakeDisk }
import ./desk { down, home, left, names_to_call, open_on, right, sample, up }

with Fs, Disk, FileInfo, FileControl = FakeDisk.new()

// Returns what a call says after its heading, to someone who has just opened the file.
fn call_in_row(row: Int) -> List<Text> {
  var desk = open_on(7)
  desk.press("2{down.repeat(row)}")
  copy desk.selected_lines()[1..]
}

test "a client whose tick was undone is told of a sale that's made again" {
  var desk = sample()
  question = desk.press("cy{down} uu1c")
  names: List<Text> = ["Hospital Gala", "Dental Congress", "Chess Open", "Park Wedding"]
  expect names.all(name => question.contains("{name} · "))
  desk.press("y")
  expect names_to_call() == names
  expect call_in_row(1)[0] == "× Bumped: the space is sold. Offer another."
  expect desk.press("    ").contains("Nobody needs a call.")
}

test "a client whose tick was undone is told of a promotion that's made again" {
  var desk = sample()
  desk.press("ry uu3{home}ry")
  expect names_to_call() == ["Dental Congress"]
  expect call_in_row(0)[0] == "★ Now first in line (was 2nd in line)."
}

test "a client is told of a move, after calls about it and its reverse are both undone" {
  var desk = sample()
  (later, earlier) = ("1m{right}\r", "1m{left}\r")
  desk.press("3/Boat\r\r{later}2 {earlier}2 uuuu{later}")
  expect names_to_call() == ["Boat Show"]
  expect call_in_row(0) == [
    "■ Still confirmed.",
    "Exhibit Hall A-B, 15–17 Jan 2027 + 2 setup",
    "Moved from Exhibit Hall A-B, 14–16 Jan 2027 + 2 setup",
  ]
  expect desk.press("2 {later}{earlier}2").contains("Nobody needs a call.")
}

test "clients whose ticks were undone are told when the challenge is withdrawn by hand" {
  var desk = sample()
  expect desk.press("3/Wedding\rh\ry5wy2").contains("Nobody needs a call.")
  expect desk.press("3h\ry  uu5w").count("No longer challenged.") == 2
  desk.press("y")
  expect names_to_call() == ["Dental Congress", "Chess Open"]
  expect call_in_row(each(0, 1)).last() == "No longer challenged."
}

test "a call corrects what the client had heard before the tick, and what the tick said" {
  var desk = sample()
  desk.press("3/Jazz\r\rm{right}\r2 u3cy")
  expect call_in_row(0) == [
    "■ Confirmed.",
    "Theater, 13–15 Jan 2027 + 1 setup",
    "Moved from Theater, 12–14 Jan 2027 + 1 setup",
  ]

  desk.press("1m{left}\r")
  expect call_in_row(0)[2] == "Moved from Theater, 13–15 Jan 2027 + 1 setup"
}

test "a hall stays while a client may think that their hold is there" {
  var desk = sample()
  desk.press("4nAnnex\t1\r3/Jazz\r\rm{down}\r2 u1m{up}\r")
  expect call_in_row(0)[2] == "Moved from Annex, 12–14 Jan 2027 + 1 setup"
  expect desk.press("4{down.repeat(3)}x").contains("or a call to make about one")
  expect desk.press("2 4x").contains("Removed Annex.")
}

test "undoing the placing of a hold drops its call, which the next hold doesn't inherit" {
  var desk = sample()
  desk.press("g2027-03-01\rnPoetry\rcy uu")
  expect names_to_call() == ["Poetry"]
  desk.press("u1nProse\r")
  expect names_to_call().is_empty()
  expect desk.press("u").contains("Undone: Placed a hold for Prose.") and names_to_call().is_empty()
}
