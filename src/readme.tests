// README.md's example, key for key.
import system { FakeDisk }
import ./desk { clear, down, open_on }

with Fs, Disk, FileInfo, FileControl = FakeDisk.new()

test "the example runs as shown, before its date or after it" {
  var desk = open_on(each(7, 700))
  desk.press("nBallroom\t3\r")
  desk.press("1g2027-06-10\r")
  desk.press("nGala\tInes\t555-0101\r")
  desk.press("nExpo\tTom\t555-0102\t\t{clear}\r")
  ladder = desk.press("{down}{down}nFair\tMira\t555-0103\r")
  expect ladder.lines()[4..9].map(line => line.replace("·", "").words().list().join(" "))
    == ["A 1st ★Gala", "2nd ○Expo", "B 1st ○Expo", "C 1st ○Expo", "› 2nd ○Fair"]

  calls = desk.press("3cy")
  expect calls.lines()[2..11].map(line => "{line.replace("│", "").trim_end()}") == [
    "Gala · Ines · 555-0101",
    "  ■ Confirmed.",
    "    Ballroom A, 10 Jun 2027",
    "Expo · Tom · 555-0102",
    "  × Bumped: the space is sold. Offer another.",
    "    Ballroom A-C, 10 Jun 2027",
    "Fair · Mira · 555-0103",
    "  ★ Now first in line (was 2nd in line).",
    "    Ballroom C, 10 Jun 2027",
  ]
  expect desk.press("   ").contains("Nobody needs a call.")
  desk.press("q")
  expect desk.session.has_quit()
}
