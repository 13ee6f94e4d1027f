// Asking before a change, and making it after a yes.
part of app

const deadline_too_soon = "The deadline has to be today or later."

// A step that's waiting for a yes, with whom it would pass over, put on notice, release or clear,
// and the calls that would follow.
pub data Question {
  title: Text,
  description: Text,
  changes: List<Change>,
  touched: List<Section>,
  calls: List<Line>,
}

fn App.ask(edit self, title: Text, description: Text, changes: [Change]) {
  // **A third hold is shown before it's passed.**
  claim if changes is [:trade_places(rising, falling)] {
    @dialog is some(:question(question))
      and question.changes == changes
      and any section in question.touched {
        names_all_between(section.lines, @book.value, rising, falling)
      }
  }

  // **An event is named before it's cleared.**
  claim if changes is [:clear(cutoff)] {
    identical(@dialog, old @dialog)
      or (@dialog is some(:question(question))
        and question.changes == changes
        and any section in question.touched {
          names_all_cleared(section.lines, @book.value, cutoff)
        })
  }

  next = @preview(changes) catch refused { return @complain(refused.message) }
  released = @book.ladder.holds.keys().filter(id => not next.ladder.holds.has(id))
  affected = @book.events_of(calls.changed_positions(@book.ladder, next.ladder) + released)
  to_call = next.events_to_call().filter(event => affected.has(event))
  lines = to_call.flat_map(event => details.call(next, event))
  touched = changes.flat_map(change => details.touched(@book.value, change))
  @dialog = :question(Question { title, description, changes, touched, calls: lines })
  @message = none
}

// A move or a trade stays on the ladder, as it does when there's nothing to ask.
pub fn App.agree(edit self, question: Question, today: Day) {
  claim if @message is some(:done(_)) {
    last App.carry_out(_, _, made) returned true and made == question.changes
  }

  @dialog = none

  // Midnight may have passed since the question was asked.
  if question.changes is [:challenge(_, deadline)] and deadline < today {
    return @complain(deadline_too_soon)
  }

  if not @carry_out(question.description, question.changes) { return }
  match question.changes.last() {
    some(:move(id, _)) => @cursor.go_to_hold(@book.value, id)
    some(:trade_places(_, _)) => {}
    else => if not question.calls.is_empty() { (@tab, @call_row) = (:calls, 0) }
  }
}

spec fn is_asking(state: App, change: Change) -> Bool {
  state.dialog is some(:question(question)) and question.changes == [change]
}

pub fn App.ask_to_confirm(edit self, event: EventId) {
  claim if can_confirm(@book.ladder.holds, event) { is_asking(self, :confirm(event)) }

  name = @book.events[event].name
  @ask("Confirm {name}?", "Confirmed {name}.", [:confirm(event)])
}

pub fn App.ask_to_release(edit self, event: EventId) {
  claim is_asking(self, :release(event))

  name = @book.events[event].name
  holds = @book.holds_of(event)
  kind = if holds.any(id => @book.hold(id).status is :confirmed) {
    "CONFIRMED event"
  } else {
    "event"
  }

  @ask("Release the {kind} {name} ({holds.size.with_noun("hold", "holds")})?", "Released {name}.", [
    :release(event),
  ])
}

pub fn App.ask_to_release_hold(edit self, id: HoldId) {
  claim is_asking(self, :release_hold(id))

  hold = @book.hold(id)
  subject = "{@book.event_of(id).name}'s {hold.status.name} hold on {words.booking(@book.value, hold.booking)}"
  @ask("Release {subject}?", "Released {subject}.", [:release_hold(id)])
}

fn App.ask_to_challenge(edit self, event: EventId, deadline: Day, today: Day) {
  if deadline < today { return @complain(deadline_too_soon) }

  name = @book.events[event].name
  date = words.date(deadline)
  changes: List<Change> = [:challenge(event, deadline)]
  if @book.ladder.challenges.has(event) {
    @ask("Change {name}'s deadline to {date}?", "Changed {name}'s deadline to {date}.", changes)
  } else {
    @ask("Challenge for {name}, with a deadline of {date}?", "Challenged for {name}.", changes)
  }
}

pub fn App.ask_to_lapse(edit self, event: EventId, today: Day) {
  name = @book.events[event].name
  @ask("Let holds ahead of {name} lapse?", "Holds ahead of {name} lapsed.", [:lapse(event, today)])
}

pub fn App.ask_to_withdraw(edit self, event: EventId) {
  claim is_asking(self, :withdraw(event))

  name = @book.events[event].name
  @ask("Withdraw {name}'s challenge?", "Withdrew {name}'s challenge.", [:withdraw(event)])
}

fn App.ask_to_clear(edit self, cutoff: Day, today: Day) {
  if cutoff > today { return @complain("The date has to be today or earlier.") }

  count = @book.events_to_clear(cutoff).size
  subject = "{count.with_noun("event", "events")} that ended before {words.date(cutoff)}"
  @ask("Clear {subject}?", "Cleared {subject}.", [:clear(cutoff)])
}
