// Runs the view with no terminal, on book.json in a test's fake disk.
import io
import extra/term_ui as ui
import extra/tui { Frame }
import ./app { App }
import ./book { Book }
import ./floor { Day }
import ./view { options, show }

pub const up = "\x1b[A"
pub const down = "\x1b[B"
pub const right = "\x1b[C"
pub const left = "\x1b[D"
pub const page_down = "\x1b[6~"
pub const home = "\x1b[H"
pub const clear = "\x15"

// A key straight after Esc is an Alt key, so `press` waits at this mark.
const pause = "⏸"
pub const escape = "\x1b{pause}"

// 7 January 2027.
pub const january_7 = 20_825

// Someone with the program open.
pub data Desk { state: App, session: ui.Session, today: Day }

// Unless a test says otherwise, today is 11 January 1970.
pub fn Desk.new(today: Day = 10) -> Desk {
  var desk = Desk { state: App.open("book.json", today), session: ui.Session.new((80, 24)), today }
  _ = desk.screen()
  desk
}

pub fn desk_with(book: Book) -> Desk {
  io.save("book.json", book.encode())
  Desk.new()
}

// Opens the file on a day of January 2027.
pub fn open_on(day: Int) -> Desk { Desk.new(january_7 + day - 7) }

// Fills a new file with the sample, on 7 January 2027.
pub fn sample() -> Desk {
  var desk = open_on(7)
  desk.press("s")
  desk
}

pub fn Desk.frame(edit self) -> Frame {
  @session.render((edit provider) => with ui.View = edit provider { show(edit @state, @today) })
}

pub fn Desk.screen(edit self) -> Text { @frame().text() }

// Returns the screen after the keys.
pub fn Desk.press(edit self, keys: Str) -> ignorable Text {
  for burst in keys.split_text(pause) { @session.send_keys(burst, uses_alt: options.uses_alt) }
  @screen()
}

// Returns the screen once it has had time to show what colleagues have saved.
pub fn Desk.catch_up(edit self) -> ignorable Text {
  @session.advance(2s)
  @screen()
}

pub fn Desk.is_asking(self) -> Bool { @state.dialog is some(:question(_)) }

// Returns the selected item of a list. The first highlighted line is the tab's own title.
pub fn Desk.selected_lines(edit self) -> List<Text> {
  ui.highlighted_text(@frame()).lines()[1..].map(line => "{line.trim()}")
}

pub fn saved() -> Book { Book.decode(io.read("book.json")) }

pub fn names_to_call() -> List<Text> {
  book = saved()
  book.events_to_call().map(event => book.events[event].name)
}
