// The file that holds the book. Several people may have it open at once.
import io
import ./book { Book }

// How long a save waits for a colleague's to finish.
const save_wait = 5s

// `seen` is what the file held when this program last read or wrote it, or none if it was missing.
pub type BookFile { path: Path, seen: Frozen<List<u8>>? }

// Somebody else has saved since this program last looked.
pub data Outdated {}

// The file isn't created until there's something to save.
pub fn open(path: Path) -> (BookFile, Book) {
  var file = BookFile { path, seen: none }
  book = file.read_if_changed() else Book.new()
  (file, book)
}

pub fn BookFile.read_if_changed(edit self) -> Book? {
  bytes = io.read(@path) catch e {
    if e.reason is :missing and @seen is none { return none }
    fail e
  }

  if is_unchanged(@seen, bytes[..]) { return none }
  book = Book.decode(bytes)
  @seen = Frozen.of(bytes)
  book
}

pub fn BookFile.save(edit self, book: Book) {
  claim if succeeds { io.update returned _ }
  claim if fails { identical(@seen, old @seen) }
  claim never uses files except [io.update]

  bytes = book.encode()
  io.update(@path, wait: save_wait, current => {
    // **A colleague's change is never lost.** A save builds only on the file as it was last seen.
    claim succeeds
      == if @seen is some(seen) {
        current is some(found) and found == seen.value
      } else {
        current is none
      }

    claim if succeeds { result == bytes }

    // If the file has been deleted, there's nothing in it to lose.
    if current is some(found) and not is_unchanged(@seen, found) { fail Outdated {} }
    copy bytes
  })

  @seen = Frozen.of(bytes)
}

fn is_unchanged(seen: Frozen<List<u8>>?, found: [u8]) -> Bool {
  seen is some(bytes) and bytes.value == found
}
