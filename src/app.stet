// The state of the interface, and what the user can do to it. It doesn't know which key does what.
import time
import ./book { Book, Change, Hall, HallRefusal, LapseRefusal, NothingToClear, restores }
import ./book_file { BookFile, Outdated }
import ./calendar { Scroll }
import ./calls { Told }
import ./cursor { Cursor }
import ./details { Line, Section, names_all_between, names_all_cleared }
import ./floor { Booking, Day }
import ./forms { Field, Form }
import ./ladder { EventId, HoldId, Refusal, can_confirm, is_owed_first, stands_between }
import ./nudge { Nudge }
import ./words

part app/date_prompt

// Each step keeps a whole book in memory.
const max_undo_steps = 100

const deadline_too_soon = "The deadline has to be today or later."

// A change that was made, and the book as it was before. `told` has the calls that were ticked off
// by this step, or by later ones that have been undone.
type UndoStep { description: Text, before: Frozen<Book>, told: List<Told> }

// What the status line says about the last key, or about the file.
pub type StatusMessage = done(Text) | problem(Text)

pub table Tab | title: Str {
  ladder      | "Ladder"
  calls       | "Calls"
  events      | "Events"
  halls       | "Halls"
  challenges  | "Challenges"
}

// A step that's waiting for a yes, with whom it would pass over, put on notice, release or clear,
// and the calls that would follow.
pub data Question {
  title: Text,
  description: Text,
  changes: List<Change>,
  touched: List<Section>,
  calls: List<Line>,
}

// A move that's being tried out. The hold keeps its places until it's finished.
pub data Move { id: HoldId, booking: Booking, outcome: Outcome }

pub type Outcome = allowed(Frozen<Book>) | refused(Text)

// Whatever has taken over the keys.
pub type Dialog =
  | event_sheet(EventId)
  | call_sheet(EventId)
  | challenge_sheet(EventId)
  | question(Question)
  | form(Form)
  | move(Move)
  | date_prompt(DatePrompt)
  | help

// What the keys that ask no question would act on.
type Selection = hold(HoldId, Booking, line: List<HoldId>) | call(EventId, List<Line>) | hall(Hall)

// If a colleague changes what's selected, the next key may be meant for what was there before.
type Aim = steady | next_key_is_stale | this_key_is_stale

pub type App {
  file: BookFile,
  // Every key copies the App, so the book is shared.
  pub readonly book: Frozen<Book>,
  history: List<UndoStep> = [],
  aim: Aim = :steady,
  pub message: StatusMessage? = none,
  pub tab: Tab = :ladder,
  pub call_row: Size = 0,
  pub event_row: Size = 0,
  pub search: Text = "",
  pub is_searching: Bool = false,
  pub hall_row: Size = 0,
  pub challenge_row: Size = 0,
  pub cursor: Cursor,
  pub scroll: Scroll,
  pub dialog: Dialog? = none,
}

pub fn App.open(path: Path, today: Day) -> App {
  (file, saved) = book_file.open(path)
  App {
    file,
    book: Frozen.of(saved),
    cursor: Cursor { day: today },
    scroll: Scroll { first_day: today },
  }
}

pub fn App.selected_hold(self) -> HoldId? { @cursor.hold(@book.value) }

fn App.selection(self) -> Selection? {
  match @tab {
    :ladder => {
      id = try @selected_hold()
      :hold(id, @book.hold(id).booking, @book.ladder.line(try @cursor.lane(@book.value)))
    }
    :calls => {
      event = try @book.events_to_call().get(@call_row)
      :call(event, details.call(@book.value, event))
    }
    :events | :challenges => none
    :halls => :hall(try @book.halls.values().get(@hall_row))
  }
}

// This comes before each key's own handler. A message stays until the next key.
pub fn App.begin_key(edit self) {
  @message = none
  @aim = if @aim is :next_key_is_stale { :this_key_is_stale } else { :steady }
}

pub data Refused { message: Text }

// Returns the book as it would be after these changes.
fn App.preview(self, changes: [Change]) -> Book {
  var next = copy @book.value
  for change in changes {
    next = next.after(change) catch e {
      message: Text = match e {
        Refusal(reason) => words.refusal(next, reason)
        HallRefusal(reason) => words.hall_refusal(reason)
        LapseRefusal(reason) => words.lapse_refusal(reason)
        NothingToClear(reason) => words.nothing_to_clear(reason.cutoff)
      }

      fail Refused { message }
    }
  }

  next
}

// The change would put a hold ahead of this other one, which it doesn't name.
spec fn passes_over(book: Book, change: Change, other: HoldId) -> Bool {
  match change {
    :move(id, booking) => is_owed_first(book.ladder.holds, other, id, booking)
    :trade_places(rising, falling) => stands_between(book.ladder.holds, other, rising, falling)
    else => false
  }
}

// Makes and saves the changes as one step. Returns false if it has said why not, or asked first.
pub fn App.perform(edit self, description: Str, changes: [Change]) -> ignorable Bool {
  // **Nobody is passed over without a question.**
  claim every change in changes {
    every other: HoldId {
      if passes_over((old @book).value, change, other) { not result }
    }
  }

  claim result == (@message is some(:done(_)))
  claim if result {
    last BookFile.save(_, saved) returned _ and identical(saved, @book.value)
  }

  claim if result {
    last App.preview(_, asked) returned next and asked == changes and identical(next, @book.value)
  }

  claim result
    or identical(@book, old @book)
    or (last BookFile.read_if_changed returned some(theirs) and identical(theirs, @book.value))

  if @aim is :this_key_is_stale {
    @complain("Not done: someone else has changed what you had selected. Look, and try again.")
    return false
  }

  for change in changes {
    if @question_before(change) is some(title) {
      @ask(title, description, changes)
      return false
    }
  }

  @carry_out(description, changes)
}

// Returns what to ask, if the change would pass somebody over.
fn App.question_before(self, change: Change) -> Text? {
  claim (result is not none) == any other: HoldId { passes_over(@book.value, change, other) }

  match change {
    :move(id, booking) if not @book.ladder.owed_first(id, booking).is_empty() =>
      "Put {@book.event_of(id).name} back in line for {words.booking(@book.value, booking)}?"
    :trade_places(rising, falling)
      if not @book.ladder.passed_by_trade(rising, falling).is_empty() =>
        "Put {@book.event_of(rising).name} ahead of {@book.event_of(falling).name}?"
    else => none
  }
}

fn App.carry_out(edit self, description: Str, changes: [Change]) -> Bool {
  // **What's shown as made is saved.**
  claim result == (@message is some(:done(_)))
  claim if result {
    last BookFile.save(_, saved) returned _ and identical(saved, @book.value)
  }

  claim if result {
    last App.preview(_, asked) returned next and asked == changes and identical(next, @book.value)
  }

  claim result
    or identical(@book, old @book)
    or (last BookFile.read_if_changed returned some(theirs) and identical(theirs, @book.value))

  // **One undo brings it all back.**
  claim if result {
    @history.last() is some(step)
      and identical(step.before, old @book)
      and (changes is not [:clear(_)] or step.told.is_empty())
  }

  before = @book
  @save(Frozen.of(@preview(changes))) catch refused {
    @message = :problem(refused.message)
    return false
  }

  told = changes.flat_map(change => if change is :tick_off(event, _) {
    before.news_for(event)
  } else {
    []
  })

  @history.push(UndoStep { description, before, told })
  if @history.size > max_undo_steps { _ = @history.remove(0) }
  @message = :done(description)
  true
}

pub fn App.undo(edit self) {
  claim if @message is some(:done(_)) {
    (old @history).last() is some(step)
      and restores(step.before.value, step.told, @book.value)
      and last BookFile.save(_, saved) returned _
      and identical(saved, @book.value)
  }

  step = @history.last() else return @complain("There's nothing to undo.")
  earlier = step.before.restored(step.told) catch _ {
    return @complain("Can't undo any further, as a call to make names that hall's rooms.")
  }

  @save(Frozen.of(earlier)) catch refused { return @complain(refused.message) }
  _ = @history.pop()

  // A tick may be undone just to reach the change before it, so the call may really have been made.
  if edit @history.last() is some(previous) { previous.told.extend(step.told) }
  @message = :done("Undone: {step.description}")
}

pub fn App.complain(edit self, message: Str) { @message = :problem(message) }

// The screen changes only once the file has.
fn App.save(edit self, next: Frozen<Book>) {
  claim if succeeds { identical(@book, next) }

  @file.save(next.value) catch e {
    is_a_change = @book.value != next.value
    @read_changes() catch unreadable { fail Refused { message: "Couldn't save: {unreadable}" } }
    if e is Outdated(_) {
      fail Refused {
        message: "Not saved, as someone else has just changed the book. Look, and try again.",
      }
    }

    // A save can fail once the new file is in place, and then it mustn't be tried again.
    if is_a_change and @book.value == next.value {
      @dialog = none
      fail Refused { message: "That's done, but a power cut may lose it: {e}" }
    }

    fail Refused { message: "Couldn't save: {e}" }
  }

  @adopt(next)
}

// If the file has been deleted, this may be the only copy of the book.
pub fn App.recreate_file(edit self) {
  @file.recreate(@book.value) catch e {
    if e is Outdated(_) {
      return @complain("The file is there, so nothing was written.")
    }

    return @complain("Couldn't save: {e}")
  }

  @message = :done("Wrote the file again, from this screen.")
}

// Picks up what colleagues have saved. It waits for a dialog to close, so that nobody agrees to one
// thing and gets another.
pub fn App.refresh(edit self) {
  claim (old @dialog) is none or identical(self, old self)

  if @dialog is not none { return }
  @read_changes() catch e { @complain("Can't read the book: {e}") }
}

fn App.read_changes(edit self) {
  // Undo can't bring back a book from before a colleague's change.
  claim identical(@book, old @book) or @history.is_empty()

  latest = @file.read_if_changed() else return
  selected = @selection()
  @keep_selections(latest)
  @adopt(Frozen.of(latest))

  // Going back now would undo their work too.
  @history.clear()
  if not (@dialog is some(:form(form)) and form.stands_alone()) { @dialog = none }
  if @dialog is none and @selection() != selected { @aim = :next_key_is_stale }
  @message = :done("Someone else has changed the book.")
}

// A colleague's change shifts the lists, which mustn't turn the next key on another row.
fn App.keep_selections(edit self, next: Book) {
  @call_row = same_row(@call_row, @book.events_to_call(), next.events_to_call())
  @event_row = same_row(@event_row, @book.events_matching(@search), next.events_matching(@search))
  @hall_row = same_row(@hall_row, @book.halls.keys(), next.halls.keys())
}

fn same_row<T: Equal>(row: Size, before: [T], after: [T]) -> Size {
  selected = before.get(row) else return row
  after.find(selected) else row
}

fn App.adopt(edit self, next: Frozen<Book>) {
  claim identical(self, App {
    ..old self,
    book: next,
    cursor: @cursor,
    challenge_row: @challenge_row,
  })

  @cursor.carry_over(@book.value, next.value)
  @challenge_row = same_row(@challenge_row, @book.challengers(), next.challengers())
  @book = next
}

pub type Direction = up | down

// Trades the selected hold with its neighbor in the cursor's lane, wherever the two meet.
pub fn App.rerank(edit self, direction: Direction) {
  lane = @cursor.lane(@book.value) else return
  id = @selected_hold() else return
  line = @book.ladder.line(lane)
  place = line.find(id) else return @complain("A bumped hold isn't in line.")
  front = match direction {
    :up => place - 1
    :down => place
  }

  if front < 0 {
    return @complain("Nobody is ahead of it in this room on this day.")
  }

  if front + 1 == line.size {
    return @complain("Nobody is behind it in this room on this day.")
  }

  (falling, rising) = (line[front], line[front + 1])
  description = "{@book.event_of(rising).name} went ahead of {@book.event_of(falling).name}."
  @perform(description, [:trade_places(rising, falling)])
}

spec fn is_asking(state: App, change: Change) -> Bool {
  state.dialog is some(:question(question)) and question.changes == [change]
}

pub fn App.ask_to_confirm(edit self, event: EventId) {
  claim if can_confirm(@book.ladder.holds, event) { is_asking(self, :confirm(event)) }

  name = @book.events[event].name
  @ask("Confirm {name}?", "Confirmed {name}.", [:confirm(event)])
}

pub fn App.ask_to_release(edit self, event: EventId) {
  claim is_asking(self, :release(event))

  name = @book.events[event].name
  holds = @book.holds_of(event)
  kind = if holds.any(id => @book.hold(id).status is :confirmed) {
    "CONFIRMED event"
  } else {
    "event"
  }

  @ask("Release the {kind} {name} ({holds.size.with_noun("hold", "holds")})?", "Released {name}.", [
    :release(event),
  ])
}

pub fn App.ask_to_release_hold(edit self, id: HoldId) {
  claim is_asking(self, :release_hold(id))

  hold = @book.hold(id)
  subject = "{@book.event_of(id).name}'s {hold.status.name} hold on {words.booking(@book.value, hold.booking)}"
  @ask("Release {subject}?", "Released {subject}.", [:release_hold(id)])
}

fn App.ask_to_challenge(edit self, event: EventId, deadline: Day, today: Day) {
  if deadline < today { return @complain(deadline_too_soon) }

  name = @book.events[event].name
  date = words.date(deadline)
  changes: List<Change> = [:challenge(event, deadline)]
  if @book.ladder.challenges.has(event) {
    @ask("Change {name}'s deadline to {date}?", "Changed {name}'s deadline to {date}.", changes)
  } else {
    @ask("Challenge for {name}, with a deadline of {date}?", "Challenged for {name}.", changes)
  }
}

pub fn App.ask_to_lapse(edit self, event: EventId, today: Day) {
  name = @book.events[event].name
  @ask("Let holds ahead of {name} lapse?", "Holds ahead of {name} lapsed.", [:lapse(event, today)])
}

pub fn App.ask_to_withdraw(edit self, event: EventId) {
  claim is_asking(self, :withdraw(event))

  name = @book.events[event].name
  @ask("Withdraw {name}'s challenge?", "Withdrew {name}'s challenge.", [:withdraw(event)])
}

fn App.ask_to_clear(edit self, cutoff: Day, today: Day) {
  if cutoff > today { return @complain("The date has to be today or earlier.") }

  count = @book.events_to_clear(cutoff).size
  subject = "{count.with_noun("event", "events")} that ended before {words.date(cutoff)}"
  @ask("Clear {subject}?", "Cleared {subject}.", [:clear(cutoff)])
}

fn App.ask(edit self, title: Text, description: Text, changes: [Change]) {
  // **A third hold is shown before it's passed.**
  claim if changes is [:trade_places(rising, falling)] {
    @dialog is some(:question(question))
      and question.changes == changes
      and any section in question.touched {
        names_all_between(section.lines, @book.value, rising, falling)
      }
  }

  // **An event is named before it's cleared.**
  claim if changes is [:clear(cutoff)] {
    identical(@dialog, old @dialog)
      or (@dialog is some(:question(question))
        and question.changes == changes
        and any section in question.touched {
          names_all_cleared(section.lines, @book.value, cutoff)
        })
  }

  next = @preview(changes) catch refused { return @complain(refused.message) }
  released = @book.ladder.holds.keys().filter(id => not next.ladder.holds.has(id))
  affected = @book.events_of(calls.changed_positions(@book.ladder, next.ladder) + released)
  to_call = next.events_to_call().filter(event => affected.has(event))
  lines = to_call.flat_map(event => details.call(next, event))
  touched = changes.flat_map(change => details.touched(@book.value, change))
  @dialog = :question(Question { title, description, changes, touched, calls: lines })
  @message = none
}

// A move or a trade stays on the ladder, as it does when there's nothing to ask.
pub fn App.agree(edit self, question: Question, today: Day) {
  claim if @message is some(:done(_)) {
    last App.carry_out(_, _, made) returned true and made == question.changes
  }

  @dialog = none

  // Midnight may have passed since the question was asked.
  if question.changes is [:challenge(_, deadline)] and deadline < today {
    return @complain(deadline_too_soon)
  }

  if not @carry_out(question.description, question.changes) { return }
  match question.changes.last() {
    some(:move(id, _)) => @cursor.go_to_hold(@book.value, id)
    some(:trade_places(_, _)) => {}
    else => if not question.calls.is_empty() { (@tab, @call_row) = (:calls, 0) }
  }
}

pub fn App.tick_off(edit self, event: EventId, today: Day) {
  @perform("Ticked off the call about {@book.events[event].name}.", [:tick_off(event, today)])
}

// Goes to the event's first hold that's neither confirmed nor first, if it has one.
pub fn App.show_on_ladder(edit self, event: EventId) {
  holds = @book.holds_of(event)
  if holds.is_empty() {
    return @complain("There's nothing to show, as {@book.events[event].name} has no holds left.")
  }

  troubled = holds.first_where(id => @book.ladder.standing(id) is not :confirmed | :first)
  @cursor.go_to_hold(@book.value, troubled else holds[0])
  @tab = :ladder
}

// Closes the form if all goes well. Returns the field that's at fault, if there is one.
pub fn App.submit(edit self, form: Form) -> Field? {
  (description, changes) = form.read(@book.value) catch invalid {
    @complain(invalid.message)
    return invalid.field
  }

  if not @perform(description, changes) { return none }
  @dialog = none
  match form.purpose {
    :new_event | :new_hold(_) => {
      newest = @book.ladder.holds.keys().max() else panic("a hold has just been placed")
      @cursor.go_to_hold(@book.value, newest)
    }
    :edit_hold(id) => @cursor.go_to_hold(@book.value, id)
    :new_hall | :edit_hall(_) => {}
  }

  none
}

pub fn App.put_back_in_line(edit self, id: HoldId) {
  @perform("{@book.event_of(id).name} is back in line.", [:move(id, @book.hold(id).booking)])
}

pub fn App.try_move(edit self, id: HoldId, booking: Booking) {
  outcome = Outcome.allowed(Frozen.of(@preview([:move(id, booking)]))) catch refused {
    Outcome.refused(refused.message)
  }

  @dialog = :move(Move { id, booking, outcome })
}

pub fn App.nudge(edit self, move: Move, nudge: Nudge) {
  if nudge.apply(@book.value, move.booking) is some(booking) { @try_move(move.id, booking) }
}

pub fn App.finish_move(edit self, move: Move) {
  if move.outcome is :refused(_) { return }
  @dialog = none
  description =
    "Moved {@book.event_of(move.id).name} to {words.booking(@book.value, move.booking)}."
  if @perform(description, [:move(move.id, move.booking)]) {
    @cursor.go_to_hold(@book.value, move.id)
  }
}
