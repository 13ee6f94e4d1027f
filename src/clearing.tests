// Clearing out events at the keys. Each test starts from the sample, filled on 7 January 2027.
import system { FakeDisk }
import ./desk { Desk, clear, down, escape, open_on, page_down, sample, saved }

with Fs, Disk, FileInfo, FileControl = FakeDisk.new()

// The keys are pressed on 7 January.
fn sample_on(day: Int, after_keys: Str = "") -> Desk {
  var desk = sample()
  desk.press(after_keys)
  open_on(day)
}

fn names_left() -> List<Text> { saved().events.map((_, event) => event.name).sorted() }

// Returns the events that a question names, with their standings.
fn named_in(question: Str) -> List<Text> {
  (_, some(rest)) = question.cut_text("These go:") else return []
  rest.split_text("│").filter(line => line.contains(": ")).map(line => "{line.trim()}")
}

const first_five: List<Text> = [
  "Hospital Gala: ★ first in line",
  "Job Fair: ○ 2nd in line",
  "Dental Congress: ○ 2nd in line",
  "Chess Open: ○ 2nd in line",
  "Park Wedding: ○ 3rd in line",
]

test "o offers today, and refuses a later date or one that no event ended before" {
  var desk = sample_on(7)
  expect desk.press("3o").contains("2027-01-07")
  expect desk.press("\r").contains("Nothing to clear, as no event ended before 7 Jan 2027.")
  expect desk.press("{clear}2027-01-08\r").contains("has to be today or earlier")
  expect desk.press("{clear}2027-02-30\r").contains("Write the date as")
  expect not desk.is_asking()
  desk.press(escape)
  expect desk.state.dialog is none

  desk = open_on(9)
  expect desk.press("3o\r").contains("no event ended before 9 Jan 2027")
  expect desk.press("{clear}2027-01-10\r").contains("has to be today or earlier")
}

test "the question names the events that are over, and only a yes clears them" {
  var desk = sample_on(13)
  before = saved()
  question = desk.press("3{down.repeat(6)}o\r")
  expect question.contains("Clear 5 events that ended before 13 Jan 2027?")
  expect named_in(question) == first_five and question.contains("Nobody will need a call.")
  desk.press("\r{each("n", escape)}")
  expect saved() == before

  expect desk.press("o\ry").contains("Cleared 5 events") and desk.state.tab is :events
  book = saved()
  expect names_left() == ["Boat Show", "Jazz Nights"] and book.events_to_call().is_empty()
  expect book.events_matching("").map(event => book.standing_of(event)) == [:first, :confirmed]
  expect open_on(13).state.book.value == desk.state.book.value
  expect desk.selected_lines()[0].contains("Boat Show")
}

test "one undo brings back every cleared event, in its old places" {
  var desk = sample_on(13)
  before = saved()
  expect desk.press("3o\ryu").contains("○ 3rd in line   Dental Congress, Chess Open")
  expect saved() == before and names_left().size == 7 and saved().events_to_call().is_empty()
}

test "an event stays on its last day, and the halls stay when every event has gone" {
  var desk = sample_on(17)
  expect named_in(desk.press("3o{clear}2027-01-14\r")) == first_five
  expect named_in(desk.press("yo{clear}2027-01-15\r")) == ["Jazz Nights: ★ first in line"]
  expect desk.screen().contains("Clear 1 event that")
  expect named_in(desk.press("yo\r")) == ["Boat Show: ■ confirmed"]
  expect desk.press("y").contains("No events.")
  expect names_left().is_empty() and saved().halls.size == 3
  expect desk.press("o\r").contains("Nothing to clear")
}

test "an event with a hold to come keeps the one that has ended" {
  var desk = sample_on(17, after_keys: "3/Jazz\r\ra\t\t{clear}2027-02-01\t{clear}1\t{clear}0\r")
  expect named_in(desk.press("3o\r")) == first_five + ["Boat Show: ■ confirmed"]
  desk.press("y")
  expect names_left() == ["Jazz Nights"]
  sheet = desk.press("i")
  expect sheet.contains("Theater, 12–14 Jan 2027") and sheet.contains("Theater, 1 Feb 2027")
}

test "confirmed and bumped events are cleared too, with no calls" {
  var desk = sample_on(13, after_keys: "cy    ")
  named = named_in(desk.press("3o\r"))
  expect named.size == 5
  expect named[0] == "Hospital Gala: ■ confirmed" and named[2] == "Dental Congress: × bumped"
  desk.press("y")
  expect names_left() == ["Boat Show", "Jazz Nights"] and saved().events_to_call().is_empty()
}

test "a challenge goes with its event, and undo brings it back with who was told" {
  var desk = sample_on(13, after_keys: "3/Wedding\rh{clear}2027-01-08\ry  ")
  before = saved()
  expect desk.screen().contains("Challenges (1)")
  screen = desk.press("3o\ry5")
  expect screen.contains("No challenges.") and not screen.contains("Challenges (")
  expect saved().events_to_call().is_empty() and open_on(13).state.book.value == saved()
  expect desk.press("u").count(": told in time") == 2 and saved() == before
}

test "a search makes no difference" {
  var desk = sample_on(13)
  expect named_in(desk.press("3/{each("Jazz", "zzz", "Boat")}\ro\r")) == first_five
  desk.press("y")
  expect names_left() == ["Boat Show", "Jazz Nights"]
}

test "the hints and the help list the key" {
  var desk = sample_on(13)
  expect desk.press(each("3", "3/zzz\r")).contains("o clear")
  help = desk.press("?")
  expect help.contains("clear out those that are over") and help.contains("escape close")
}

test "a question that's taller than the screen can be read to its last event" {
  var desk = sample_on(17)
  desk.session.resize((80, 10))
  expect not desk.press("3o\r").contains("Boat Show:")
  expect desk.press(page_down).contains("Boat Show:")
}

test "the question shows the call to a client whom clearing promotes" {
  var desk = sample_on(10)
  question = desk.press("3o\r")
  expect question.contains("Clear 2 events") and question.contains("Dental Congress · Tom Okafor")
  expect desk.press("y").contains("Calls (1)")
  expect desk.selected_lines()[1] == "★ Now first in line (was 2nd in line)."
}

// On 10 March 2026, Gala 2026 is ahead of Dentists, who have a hold a year later too.
const returning_client = "g2026-03-10\rnGala 2026\rnDentists\ra\t\t{clear}2027-03-10\r3/2026\r"

test "clearing makes no call about a day that's past" {
  var desk = sample_on(7, after_keys: "{returning_client}{each("cy  ", "")}")
  question = desk.press("3o\r")
  expect question.contains("Clear 1 event") and question.contains("Gala 2026: ")
  expect question.contains("Nobody will need a call.")
  expect desk.press("y2").contains("Nobody needs a call.") and saved().events_to_call().is_empty()
  expect not names_left().has("Gala 2026")
  expect saved().holds_of(saved().events_matching("Dentists")[0]).size == 2
}

test "clearing a sale makes no call to offer the floor that it used" {
  var desk = sample_on(10, after_keys: "cy    ")
  expect named_in(desk.press("3o\r")) == ["Hospital Gala: ■ confirmed", "Job Fair: ○ 2nd in line"]
  expect desk.press("y2").contains("Nobody needs a call.")
  expect desk.press("u").contains("Undone: Cleared") and saved().events_to_call().is_empty()
}

test "a call that's owed to a cleared event stays, until it's ticked off" {
  var desk = sample_on(15, after_keys: "3/Jazz\rcy")
  question = desk.press("3o\r")
  expect question.contains("Clear 6 events") and question.contains("Jazz Nights · Lee Amari")
  expect desk.press("y").contains("Calls (1)") and names_left() == ["Boat Show", "Jazz Nights"]
  expect not desk.press("3").contains("Jazz")
  desk.press("2 ")
  expect names_left() == ["Boat Show"]
}

// Returns what the calls on a screen say of each hold that has left the ladder.
fn farewells(screen: Str) -> List<Text> {
  screen.split_text("│").filter(line => line.contains(" (was ")).map(line => "{line.trim()}")
}

test "a call about a cleared hold says that it's over, and an earlier release keeps its words" {
  var desk = sample_on(13, after_keys: "cy3/Wedding\rry")
  desk.session.resize((80, 40))
  expected: List<Text> = [
    "Over and cleared (was first in line).",
    "Over and cleared (was 2nd in line).",
    "Over and cleared (was first in line).",
    "Over and cleared (was 2nd in line).",
  ]
  expect farewells(desk.press("3o\r")) == expected
  desk.press("y")

  desk = open_on(13)
  expect farewells(desk.press("2")).sorted()
    == (expected + ["Released (was 3rd in line)."]).sorted()
  expect desk.selected_lines()[..2] == ["Hospital Gala · Ines Duarte · 555-0101", expected[0]]
  expect desk.press("    ").contains("Nobody needs a call.")
}

test "a client who may have heard of a clearing isn't said to have been released" {
  var desk = sample_on(13, after_keys: "cy")
  expect desk.press("3o\ry{down}{down} uu").contains("Undone: Cleared")
  expect desk.selected_lines()[..2]
    == ["Chess Open · Mira Levin · 555-0103", "★ Now first in line (was over and cleared)."]
}

test "a yes clears nothing if a colleague has changed the book since the question" {
  var mine = sample_on(13), theirs = open_on(13)
  mine.press("3o\r")

  // They give a named event a hold to come, or add one that's over and wasn't named.
  theirs.press(each("3\ra\t\t{clear}2027-02-01\r", "g2027-01-01\rnLate Entry\r"))
  before = saved()
  expect named_in(mine.catch_up()) == first_five
  expect mine.press("y").contains("Not saved")
  mine.press("y")
  expect saved() == before
}

test "a colleague who was editing a cleared event can't save it" {
  var mine = sample_on(13), theirs = open_on(13)
  theirs.press("3\re")
  mine.press("3o\ry")
  expect theirs.press("\r").contains("Not saved") and not theirs.press("3").contains("Gala")
  expect names_left() == ["Boat Show", "Jazz Nights"]
}
