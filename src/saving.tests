// What the screen says when the disk fails, or the file is damaged or has gone.
import io
import system { FakeDisk }
import ./desk { Desk, desk_with, down, saved, up }
import ./samples { three_events }

with Fs, Disk, FileInfo, FileControl = FakeDisk.new()

test "a change that can't be saved isn't shown as made" {
  var desk = desk_with(three_events())
  Fs.free_bytes = 0
  expect desk.press("-").contains("Couldn't save")
  expect desk.state.book.value == three_events() and saved() == three_events()
}

test "an event isn't placed twice when its save fails after taking effect" {
  var desk = desk_with(three_events())
  Disk.syncs_before_failure = 1
  desk.press("nWedding\r")
  Disk.syncs_before_failure = none
  desk.press("\r\r")
  expect saved().events_matching("Wedding").size == 1
}

test "wherever a save or an undo fails, the screen says what's in the file" {
  var desk = desk_with(three_events())
  desk.press("-")
  before = saved()
  Disk.failing_changes = [each(0..12)]
  screen = desk.press(each("nWedding\r", "{up}cy", "+", "2 ", "u"))
  expect desk.state.book.value == saved()
  expect screen.contains("Couldn't save") == (saved() == before)
}

test "a file that's damaged while it's open isn't written over" {
  var desk = desk_with(three_events())
  Fs.files["book.json"] = copy "oops".bytes
  expect desk.press("-").contains("Couldn't save") and Fs.files["book.json"] == "oops"
  expect desk.catch_up().contains("Can't read the book") and desk.state.book.value == three_events()
}

test "floor can't be sold again because the file has been moved away" {
  var mine = desk_with(three_events()), theirs = Desk.new()
  mine.press("c")
  expect theirs.press("{down}+cy").contains("Confirmed Expo.")
  io.rename("book.json", "moved.json")
  expect not mine.press("y").contains("Confirmed Gala.")
  expect not Fs.files.has("book.json")
}

test "! writes a deleted file again, and never one that's there" {
  var mine = desk_with(three_events()), theirs = Desk.new()
  io.remove("book.json")
  expect mine.catch_up().contains("the file has gone")
  expect mine.press("!").contains("Wrote the file again") and saved() == three_events()
  expect mine.press("cy").contains("Confirmed Gala.")
  expect theirs.press("!").contains("nothing was written") and saved() == mine.state.book.value
}
