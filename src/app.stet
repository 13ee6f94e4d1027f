// The state of the interface, and what the user can do to it. It doesn't know which key does what.
import time
import ./book { Book, Change, Hall, HallRefusal, LapseRefusal, NothingToClear, restores }
import ./book_file { BookFile, Outdated }
import ./calendar { Scroll }
import ./calls { Told }
import ./cursor { Cursor }
import ./details { Line, Section, names_all_between, names_all_cleared }
import ./floor { Booking, Day }
import ./forms { Field, Form }
import ./ladder { EventId, HoldId, Refusal, can_confirm, is_owed_first, stands_between }
import ./nudge { Nudge }
import ./words

part app/changing
part app/colleagues
part app/date_prompt
part app/moving
part app/questions
part app/saving
part app/undo

// What the status line says about the last key, or about the file.
pub type StatusMessage = done(Text) | problem(Text)

pub table Tab | title: Str {
  ladder      | "Ladder"
  calls       | "Calls"
  events      | "Events"
  halls       | "Halls"
  challenges  | "Challenges"
}

// Whatever has taken over the keys.
pub type Dialog =
  | event_sheet(EventId)
  | call_sheet(EventId)
  | challenge_sheet(EventId)
  | question(Question)
  | form(Form)
  | move(Move)
  | date_prompt(DatePrompt)
  | help

pub type App {
  file: BookFile,
  // Every key copies the App, so the book is shared.
  pub readonly book: Frozen<Book>,
  history: List<UndoStep> = [],
  aim: Aim = :steady,
  pub message: StatusMessage? = none,
  pub tab: Tab = :ladder,
  pub call_row: Size = 0,
  pub event_row: Size = 0,
  pub search: Text = "",
  pub is_searching: Bool = false,
  pub hall_row: Size = 0,
  pub challenge_row: Size = 0,
  pub cursor: Cursor,
  pub scroll: Scroll,
  pub dialog: Dialog? = none,
}

pub fn App.open(path: Path, today: Day) -> App {
  (file, saved) = book_file.open(path)
  App {
    file,
    book: Frozen.of(saved),
    cursor: Cursor { day: today },
    scroll: Scroll { first_day: today },
  }
}

pub fn App.selected_hold(self) -> HoldId? { @cursor.hold(@book.value) }

// This comes before each key's own handler. A message stays until the next key.
pub fn App.begin_key(edit self) {
  @message = none
  @aim = if @aim is :next_key_is_stale { :this_key_is_stale } else { :steady }
}

pub fn App.complain(edit self, message: Str) { @message = :problem(message) }

pub fn App.tick_off(edit self, event: EventId, today: Day) {
  @perform("Ticked off the call about {@book.events[event].name}.", [:tick_off(event, today)])
}

// Goes to the event's first hold that's neither confirmed nor first, if it has one.
pub fn App.show_on_ladder(edit self, event: EventId) {
  holds = @book.holds_of(event)
  if holds.is_empty() {
    return @complain("There's nothing to show, as {@book.events[event].name} has no holds left.")
  }

  troubled = holds.first_where(id => @book.ladder.standing(id) is not :confirmed | :first)
  @cursor.go_to_hold(@book.value, troubled else holds[0])
  @tab = :ladder
}

// Closes the form if all goes well. Returns the field that's at fault, if there is one.
pub fn App.submit(edit self, form: Form) -> Field? {
  (description, changes) = form.read(@book.value) catch invalid {
    @complain(invalid.message)
    return invalid.field
  }

  if not @perform(description, changes) { return none }
  @dialog = none
  match form.purpose {
    :new_event | :new_hold(_) => {
      newest = @book.ladder.holds.keys().max() else panic("a hold has just been placed")
      @cursor.go_to_hold(@book.value, newest)
    }
    :edit_hold(id) => @cursor.go_to_hold(@book.value, id)
    :new_hall | :edit_hall(_) => {}
  }

  none
}
