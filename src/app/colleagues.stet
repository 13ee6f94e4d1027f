// Taking in what colleagues have saved, without turning the next key on something else.
part of app

// What the keys that ask no question would act on.
type Selection = hold(HoldId, Booking, line: List<HoldId>) | call(EventId, List<Line>) | hall(Hall)

// If a colleague changes what's selected, the next key may be meant for what was there before.
type Aim = steady | next_key_is_stale | this_key_is_stale

fn App.selection(self) -> Selection? {
  match @tab {
    :ladder => {
      id = try @selected_hold()
      :hold(id, @book.hold(id).booking, @book.ladder.line(try @cursor.lane(@book.value)))
    }
    :calls => {
      event = try @book.events_to_call().get(@call_row)
      :call(event, details.call(@book.value, event))
    }
    :events | :challenges => none
    :halls => :hall(try @book.halls.values().get(@hall_row))
  }
}

// Picks up what colleagues have saved. It waits for a dialog to close, so that nobody agrees to one
// thing and gets another.
pub fn App.refresh(edit self) {
  claim (old @dialog) is none or identical(self, old self)

  if @dialog is not none { return }
  @read_changes() catch e { @complain("Can't read the book: {e}") }
}

fn App.read_changes(edit self) {
  // Undo can't bring back a book from before a colleague's change.
  claim identical(@book, old @book) or @history.is_empty()

  latest = @file.read_if_changed() else return
  selected = @selection()
  @keep_selections(latest)
  @adopt(Frozen.of(latest))

  // Going back now would undo their work too.
  @history.clear()
  if not (@dialog is some(:form(form)) and form.stands_alone()) { @dialog = none }
  if @dialog is none and @selection() != selected { @aim = :next_key_is_stale }
  @message = :done("Someone else has changed the book.")
}

// A colleague's change shifts the lists, which mustn't turn the next key on another row.
fn App.keep_selections(edit self, next: Book) {
  @call_row = same_row(@call_row, @book.events_to_call(), next.events_to_call())
  @event_row = same_row(@event_row, @book.events_matching(@search), next.events_matching(@search))
  @hall_row = same_row(@hall_row, @book.halls.keys(), next.halls.keys())
}

fn same_row<T: Equal>(row: Size, before: [T], after: [T]) -> Size {
  selected = before.get(row) else return row
  after.find(selected) else row
}
