// The file that holds the book. Several people may have it open at once.
import io
import ./book { Book }

// How long a save waits for a colleague's to finish.
const save_wait = 5s

// `seen` is what the file held when this program last read or wrote it, or none if it was missing.
pub type BookFile { path: Path, seen: Frozen<List<u8>>? }

// Somebody else has saved since this program last looked.
pub data Outdated {}

// The file has been moved or deleted since this program last looked.
pub data Gone {}

pub Gone is Shown {
  fn text(self) -> LogLine {
    "the file has gone. If it was moved, quit and open it there. If it was deleted, press ! to write it again."
  }
}

// The file isn't created until there's something to save.
pub fn open(path: Path) -> (BookFile, Book) {
  var file = BookFile { path, seen: none }
  book = file.read_if_changed() else Book.new()
  (file, book)
}

pub fn BookFile.read_if_changed(edit self) -> Book? {
  bytes = io.read(@path) catch io.Error { reason: :missing, .. } {
    if @seen is none { return none }
    fail Gone {}
  }

  if is_unchanged(@seen, bytes[..]) { return none }
  book = Book.decode(bytes)
  @seen = Frozen.of(bytes)
  book
}

pub fn BookFile.save(edit self, book: Book) {
  claim if succeeds { io.update returned _ }
  claim if fails { identical(@seen, old @seen) }
  claim never uses files except [io.update]

  bytes = book.encode()
  io.update(@path, wait: save_wait, current => {
    // **A colleague's change is never lost.** A save builds only on the file as it was last seen.
    claim succeeds
      == if @seen is some(seen) {
        current is some(found) and found == seen.value
      } else {
        current is none
      }

    claim if succeeds { result == bytes }

    if current is none and @seen is not none { fail Gone {} }
    if current is some(found) and not is_unchanged(@seen, found) { fail Outdated {} }
    copy bytes
  })

  @seen = Frozen.of(bytes)
}

// Saves the book only if there's no file.
pub fn BookFile.recreate(edit self, book: Book) {
  var fresh = BookFile { path: @path, seen: none }
  fresh.save(book)
  self = fresh
}

fn is_unchanged(seen: Frozen<List<u8>>?, found: [u8]) -> Bool {
  seen is some(bytes) and bytes.value == found
}
