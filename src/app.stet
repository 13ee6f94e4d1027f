// The state of the interface, and what the user can do to it. It knows nothing about keys.
import ./book { Book }
import ./book_file { BookFile }
import ./calendar { Scroll }
import ./cursor { Cursor }
import ./floor { Day }
import ./ladder { EventId, HoldId }

pub type Dialog = event_sheet(EventId)

pub type App {
  file: BookFile,
  // Every key copies the App, so the book is shared.
  pub readonly book: Frozen<Book>,
  pub cursor: Cursor,
  pub scroll: Scroll,
  pub dialog: Dialog? = none,
}

pub fn App.open(path: Path, today: Day) -> App {
  (file, saved) = book_file.open(path)
  App {
    file,
    book: Frozen.of(saved),
    cursor: Cursor { day: today },
    scroll: Scroll { first_day: today },
  }
}

pub fn App.selected_hold(self) -> HoldId? { @cursor.hold(@book.value) }
