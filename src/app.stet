// The state of the interface, and what the user can do to it. It doesn't know which key does what.
import time
import ./book { Book, Change, Hall, HallRefusal, LapseRefusal, NothingToClear, restores }
import ./book_file { BookFile, Outdated }
import ./calendar { Scroll }
import ./calls { Told }
import ./cursor { Cursor }
import ./details { Line, Section, names_all_between, names_all_cleared }
import ./floor { Booking, Day }
import ./forms { Field, Form }
import ./ladder { EventId, HoldId, Refusal, can_confirm, is_owed_first, stands_between }
import ./nudge { Nudge }
import ./words

part app/changing
part app/colleagues
part app/date_prompt
part app/saving
part app/undo

const deadline_too_soon = "The deadline has to be today or later."

// What the status line says about the last key, or about the file.
pub type StatusMessage = done(Text) | problem(Text)

pub table Tab | title: Str {
  ladder      | "Ladder"
  calls       | "Calls"
  events      | "Events"
  halls       | "Halls"
  challenges  | "Challenges"
}

// A step that's waiting for a yes, with whom it would pass over, put on notice, release or clear,
// and the calls that would follow.
pub data Question {
  title: Text,
  description: Text,
  changes: List<Change>,
  touched: List<Section>,
  calls: List<Line>,
}

// A move that's being tried out. The hold keeps its places until it's finished.
pub data Move { id: HoldId, booking: Booking, outcome: Outcome }

pub type Outcome = allowed(Frozen<Book>) | refused(Text)

// Whatever has taken over the keys.
pub type Dialog =
  | event_sheet(EventId)
  | call_sheet(EventId)
  | challenge_sheet(EventId)
  | question(Question)
  | form(Form)
  | move(Move)
  | date_prompt(DatePrompt)
  | help

pub type App {
  file: BookFile,
  // Every key copies the App, so the book is shared.
  pub readonly book: Frozen<Book>,
  history: List<UndoStep> = [],
  aim: Aim = :steady,
  pub message: StatusMessage? = none,
  pub tab: Tab = :ladder,
  pub call_row: Size = 0,
  pub event_row: Size = 0,
  pub search: Text = "",
  pub is_searching: Bool = false,
  pub hall_row: Size = 0,
  pub challenge_row: Size = 0,
  pub cursor: Cursor,
  pub scroll: Scroll,
  pub dialog: Dialog? = none,
}

pub fn App.open(path: Path, today: Day) -> App {
  (file, saved) = book_file.open(path)
  App {
    file,
    book: Frozen.of(saved),
    cursor: Cursor { day: today },
    scroll: Scroll { first_day: today },
  }
}

pub fn App.selected_hold(self) -> HoldId? { @cursor.hold(@book.value) }

// This comes before each key's own handler. A message stays until the next key.
pub fn App.begin_key(edit self) {
  @message = none
  @aim = if @aim is :next_key_is_stale { :this_key_is_stale } else { :steady }
}

pub fn App.complain(edit self, message: Str) { @message = :problem(message) }

pub type Direction = up | down

// Trades the selected hold with its neighbor in the cursor's lane, wherever the two meet.
pub fn App.rerank(edit self, direction: Direction) {
  lane = @cursor.lane(@book.value) else return
  id = @selected_hold() else return
  line = @book.ladder.line(lane)
  place = line.find(id) else return @complain("A bumped hold isn't in line.")
  front = match direction {
    :up => place - 1
    :down => place
  }

  if front < 0 {
    return @complain("Nobody is ahead of it in this room on this day.")
  }

  if front + 1 == line.size {
    return @complain("Nobody is behind it in this room on this day.")
  }

  (falling, rising) = (line[front], line[front + 1])
  description = "{@book.event_of(rising).name} went ahead of {@book.event_of(falling).name}."
  @perform(description, [:trade_places(rising, falling)])
}

spec fn is_asking(state: App, change: Change) -> Bool {
  state.dialog is some(:question(question)) and question.changes == [change]
}

pub fn App.ask_to_confirm(edit self, event: EventId) {
  claim if can_confirm(@book.ladder.holds, event) { is_asking(self, :confirm(event)) }

  name = @book.events[event].name
  @ask("Confirm {name}?", "Confirmed {name}.", [:confirm(event)])
}

pub fn App.ask_to_release(edit self, event: EventId) {
  claim is_asking(self, :release(event))

  name = @book.events[event].name
  holds = @book.holds_of(event)
  kind = if holds.any(id => @book.hold(id).status is :confirmed) {
    "CONFIRMED event"
  } else {
    "event"
  }

  @ask("Release the {kind} {name} ({holds.size.with_noun("hold", "holds")})?", "Released {name}.", [
    :release(event),
  ])
}

pub fn App.ask_to_release_hold(edit self, id: HoldId) {
  claim is_asking(self, :release_hold(id))

  hold = @book.hold(id)
  subject = "{@book.event_of(id).name}'s {hold.status.name} hold on {words.booking(@book.value, hold.booking)}"
  @ask("Release {subject}?", "Released {subject}.", [:release_hold(id)])
}

fn App.ask_to_challenge(edit self, event: EventId, deadline: Day, today: Day) {
  if deadline < today { return @complain(deadline_too_soon) }

  name = @book.events[event].name
  date = words.date(deadline)
  changes: List<Change> = [:challenge(event, deadline)]
  if @book.ladder.challenges.has(event) {
    @ask("Change {name}'s deadline to {date}?", "Changed {name}'s deadline to {date}.", changes)
  } else {
    @ask("Challenge for {name}, with a deadline of {date}?", "Challenged for {name}.", changes)
  }
}

pub fn App.ask_to_lapse(edit self, event: EventId, today: Day) {
  name = @book.events[event].name
  @ask("Let holds ahead of {name} lapse?", "Holds ahead of {name} lapsed.", [:lapse(event, today)])
}

pub fn App.ask_to_withdraw(edit self, event: EventId) {
  claim is_asking(self, :withdraw(event))

  name = @book.events[event].name
  @ask("Withdraw {name}'s challenge?", "Withdrew {name}'s challenge.", [:withdraw(event)])
}

fn App.ask_to_clear(edit self, cutoff: Day, today: Day) {
  if cutoff > today { return @complain("The date has to be today or earlier.") }

  count = @book.events_to_clear(cutoff).size
  subject = "{count.with_noun("event", "events")} that ended before {words.date(cutoff)}"
  @ask("Clear {subject}?", "Cleared {subject}.", [:clear(cutoff)])
}

fn App.ask(edit self, title: Text, description: Text, changes: [Change]) {
  // **A third hold is shown before it's passed.**
  claim if changes is [:trade_places(rising, falling)] {
    @dialog is some(:question(question))
      and question.changes == changes
      and any section in question.touched {
        names_all_between(section.lines, @book.value, rising, falling)
      }
  }

  // **An event is named before it's cleared.**
  claim if changes is [:clear(cutoff)] {
    identical(@dialog, old @dialog)
      or (@dialog is some(:question(question))
        and question.changes == changes
        and any section in question.touched {
          names_all_cleared(section.lines, @book.value, cutoff)
        })
  }

  next = @preview(changes) catch refused { return @complain(refused.message) }
  released = @book.ladder.holds.keys().filter(id => not next.ladder.holds.has(id))
  affected = @book.events_of(calls.changed_positions(@book.ladder, next.ladder) + released)
  to_call = next.events_to_call().filter(event => affected.has(event))
  lines = to_call.flat_map(event => details.call(next, event))
  touched = changes.flat_map(change => details.touched(@book.value, change))
  @dialog = :question(Question { title, description, changes, touched, calls: lines })
  @message = none
}

// A move or a trade stays on the ladder, as it does when there's nothing to ask.
pub fn App.agree(edit self, question: Question, today: Day) {
  claim if @message is some(:done(_)) {
    last App.carry_out(_, _, made) returned true and made == question.changes
  }

  @dialog = none

  // Midnight may have passed since the question was asked.
  if question.changes is [:challenge(_, deadline)] and deadline < today {
    return @complain(deadline_too_soon)
  }

  if not @carry_out(question.description, question.changes) { return }
  match question.changes.last() {
    some(:move(id, _)) => @cursor.go_to_hold(@book.value, id)
    some(:trade_places(_, _)) => {}
    else => if not question.calls.is_empty() { (@tab, @call_row) = (:calls, 0) }
  }
}

pub fn App.tick_off(edit self, event: EventId, today: Day) {
  @perform("Ticked off the call about {@book.events[event].name}.", [:tick_off(event, today)])
}

// Goes to the event's first hold that's neither confirmed nor first, if it has one.
pub fn App.show_on_ladder(edit self, event: EventId) {
  holds = @book.holds_of(event)
  if holds.is_empty() {
    return @complain("There's nothing to show, as {@book.events[event].name} has no holds left.")
  }

  troubled = holds.first_where(id => @book.ladder.standing(id) is not :confirmed | :first)
  @cursor.go_to_hold(@book.value, troubled else holds[0])
  @tab = :ladder
}

// Closes the form if all goes well. Returns the field that's at fault, if there is one.
pub fn App.submit(edit self, form: Form) -> Field? {
  (description, changes) = form.read(@book.value) catch invalid {
    @complain(invalid.message)
    return invalid.field
  }

  if not @perform(description, changes) { return none }
  @dialog = none
  match form.purpose {
    :new_event | :new_hold(_) => {
      newest = @book.ladder.holds.keys().max() else panic("a hold has just been placed")
      @cursor.go_to_hold(@book.value, newest)
    }
    :edit_hold(id) => @cursor.go_to_hold(@book.value, id)
    :new_hall | :edit_hall(_) => {}
  }

  none
}

pub fn App.put_back_in_line(edit self, id: HoldId) {
  @perform("{@book.event_of(id).name} is back in line.", [:move(id, @book.hold(id).booking)])
}

pub fn App.try_move(edit self, id: HoldId, booking: Booking) {
  outcome = Outcome.allowed(Frozen.of(@preview([:move(id, booking)]))) catch refused {
    Outcome.refused(refused.message)
  }

  @dialog = :move(Move { id, booking, outcome })
}

pub fn App.nudge(edit self, move: Move, nudge: Nudge) {
  if nudge.apply(@book.value, move.booking) is some(booking) { @try_move(move.id, booking) }
}

pub fn App.finish_move(edit self, move: Move) {
  if move.outcome is :refused(_) { return }
  @dialog = none
  description =
    "Moved {@book.event_of(move.id).name} to {words.booking(@book.value, move.booking)}."
  if @perform(description, [:move(move.id, move.booking)]) {
    @cursor.go_to_hold(@book.value, move.id)
  }
}
