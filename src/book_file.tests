import json
import sim
import system { FakeDisk }
import tasks
import ./book { Hall, Inconsistent }
import ./ladder { EventId, HoldId }
import ./samples { book_of, booking, two_events }

with Fs, Disk, FileInfo, FileControl = FakeDisk.new()

test "a saved book reads back the same" {
  book = two_events()
    .after(:trade_places(HoldId(2), HoldId(1)))
    .after(:confirm(EventId(2)))
    .after(:add_hold(EventId(1), booking("B", 20, 1, setup_days: 2)))
  var (file, empty) = open("book.json")
  expect empty == Book.new() and not Fs.files.has("book.json")
  file.save(book)
  expect open("book.json").1 == book and file.read_if_changed() is none
}

test "a save is refused until a colleague's has been read" {
  var mine = open("book.json").0, theirs = open("book.json").0
  theirs.save(two_events())
  expect mine.save(book_of([])) fails Outdated {}
  expect mine.read_if_changed() == two_events()
  mine.save(book_of([]))
  expect theirs.read_if_changed() == book_of([])
}

test "people who save at the same time lose nothing" {
  simulate(() => {
    names = ["East", "West", "North"]
    were_saved = tasks.map(names, name => {
      var (file, book) = open("book.json") catch _ { return false }
      file.save(book.after(:add_hall(Hall { name, rooms: 1 }))) catch _ { return false }
      true
    })

    halls = open("book.json").1.halls catch io.Error(_) { return }
    for at, name in names {
      if were_saved[at] { expect halls.any((_, hall) => hall.name == name) }
    }
  })
}

test "a power cut during a save leaves the old book or the new one" {
  var file = open("book.json").0
  file.save(book_of([]))
  Disk.power_loss_after = each(0..12)
  is_saved = {
    file.save(two_events())
    true
  } catch _ {
    false
  }

  Disk.restart(each(0..6))
  found = open("book.json").1
  expect found == two_events() or (found == book_of([]) and not is_saved)
}

fn edited(from: Str, to: Str) -> Book {
  text = two_events().encode().into_text() else panic("JSON is text")
  expect text.contains(from)
  Book.decode(text.replace(from, to))
}

test "a file that breaks the rules is refused" {
  expect edited("tentative", "confirmed") fails json.Error { path: "ladder", .. }
  expect edited(`"ticket":2`, `"ticket":1`) fails json.Error { path: "ladder", .. }
  expect edited(`"next_number":3`, `"next_number":2`) fails json.Error { path: "ladder", .. }
  expect edited(`"challenges":[]`, `"challenges":[[9,5]]`) fails json.Error { path: "ladder", .. }
  expect edited(`"event":2`, `"event":9`) fails Inconsistent {}
  expect edited(`"rooms":3`, `"rooms":2`) fails Inconsistent {}
}

test "a file is refused if a client whose tick was undone isn't listed" {
  sold = two_events().after(:confirm(EventId(1))).after(:tick_off(EventId(2), 1))
  in_doubt = sold.restored(sold.news_for(EventId(1))).encode()
  expect Book.decode(in_doubt).calls.doubts.size == 2
  unlisted = in_doubt.replace(`"last_heard":[[1,`, `"last_heard":[[2,`)
  expect Book.decode(unlisted) fails Inconsistent {}
}

// The first version wrote this. It has a sale, a bumped hold, a trade of ranks and calls to make.
const sample: [u8] = embed "golden/book.json"

test "a file from the first version opens, and its ranks still count" {
  Fs.files["book.json"] = copy sample
  book = open("book.json").1
  expect book.events.keys().map(event => book.standing_of(event))
    == [:confirmed, :bumped, :behind(2), :first]
  expect book.events_to_call().sorted() == [EventId(1), EventId(2), EventId(4)]
  expect book.after(:release(EventId(4))).standing_of(EventId(3)) == :first
}
