// Two holds trade ranks wherever they meet, and somewhere a third may stand between them.
import system { FakeDisk }
import ./desk { Desk, desk_with, down, january_7, names_to_call, open_on, sample, saved, up }
import ./ladder { EventId }
import ./samples { book_of, booking, lane }

with Fs, Disk, FileInfo, FileControl = FakeDisk.new()

fn names_in_ballroom_c() -> List<Text> {
  book = saved()
  book.ladder.line(lane("C", january_7 + 3)).map(id => book.event_of(id).name)
}

// The cursor is on the sample's wedding, in Ballroom B on 10 January.
fn at_the_wedding() -> Desk {
  var desk = sample()
  desk.press("g2027-01-10\r{down}{down}")
  desk
}

test "a trade that would pass a third hold asks first" {
  var desk = at_the_wedding()
  before = saved()
  (approach, key) = each(("", "+"), ("", "="), (up, "-"))
  question = desk.press("{approach}{key}")
  expect question.contains("Put Park Wedding ahead of Dental Congress?")
  expect question.contains("Chess Open in Ballroom C, 10–11 Jan 2027")
  expect question.contains("Now first in line (was 3rd in line).")
  expect question.contains("Now 3rd in line (was 2nd in line).")
  desk.press("n")
  expect saved() == before

  expect desk.press("{key}y").contains("Park Wedding went ahead of Dental Congress.")
  expect desk.state.tab is :ladder
  expect names_in_ballroom_c() == ["Park Wedding", "Chess Open", "Dental Congress"]
  expect names_to_call() == ["Dental Congress", "Park Wedding"]
}

test "a trade between neighbors in every lane is made at once" {
  var desk = at_the_wedding()
  expect desk.press("{down.repeat(3)}+").contains("Park Wedding went ahead of Chess Open.")
  expect names_in_ballroom_c() == ["Dental Congress", "Park Wedding", "Chess Open"]
}

test "a trade asks nothing about a hold that's out of line" {
  book = book_of([
    ("Gala", booking("A", 10, 1)),
    ("Chess", booking("B", 10, 1)),
    ("Expo", booking("A-B", 10, 1)),
    ("Fair", booking("B", 10, 1)),
  ])
  var desk = desk_with(book.after(:confirm(EventId(1))))
  expect desk.press("{down}{down}-").contains("Fair went ahead of Chess.")
}

test "a yes doesn't count once a colleague has changed the line" {
  var mine = at_the_wedding(), theirs = open_on(7)
  mine.press("+")
  expect theirs.press("3/Chess\rry").contains("Released Chess Open.")
  expect mine.press("y").contains("Not saved")
  expect names_in_ballroom_c() == ["Dental Congress", "Park Wedding"]
}
