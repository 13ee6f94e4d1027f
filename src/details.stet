// The lines that describe a hold or an event, and everyone who stands ahead of it.
import extra/tui { Run, Style }
import ./book { Book, Change, Event, would_be_cleared, is_for }
import ./calls { Position, Release }
import ./floor { Booking, Day, Lane }
import ./ladder { EventId, HoldId, obstructs, stands_between }
import ./look
import ./words

part details/calls
part details/challenges
part details/questions

pub type Line = List<Run>

fn plain(text: Str) -> Line { [Run { text }] }

fn warning(text: Str) -> Line { [Run { text, style: look.warning }] }

pub fn heading(event: Event) -> Line {
  contact = [event.client, event.phone].filter(part => not part.is_empty()).map(part => " · {part}")
  [Run { text: event.name, style: look.strong }, Run { text: contact.join("") }]
}

pub fn summary(book: Book, id: HoldId) -> Line {
  [
    look.badge(book.ladder.standing(id)),
    Run { text: "  {words.booking(book, book.hold(id).booking)}" },
  ]
}

// Returns a line for each hold that's ahead of this one, or that has its floor if it's bumped.
pub fn obstacles(book: Book, id: HoldId) -> List<Line> {
  claim names_all_ahead(result, book, id)

  book.ladder.in_the_way_of(id).map(other => obstacle(book, other, id))
}

spec fn names_all_ahead(lines: [Line], book: Book, id: HoldId) -> Bool {
  every other: HoldId {
    if obstructs(book.ladder.holds, other, id) {
      any line in lines { names(line, book, other) }
    }
  }
}

spec fn names(line: Line, book: Book, id: HoldId) -> Bool {
  hold = book.ladder.holds.get(id) else return false
  book.events.get(hold.event) is some(event) and line.get(1) is some(run) and run.text == event.name
}

fn obstacle(book: Book, other: HoldId, id: HoldId) -> Line {
  claim names(result, book, other)

  hold = book.hold(id)
  if hold.status is :bumped {
    rival(book, "sold to", other, book.hold(other).booking.lanes_shared_with(hold.booking))
  } else {
    rival(book, "behind", other, book.hold(other).lanes_ahead_of(hold))
  }
}

fn rival(book: Book, relation: Str, other: HoldId, lanes: [Lane]) -> Line {
  claim names(result, book, other)

  [
    Run { text: "  {relation} ", style: look.muted },
    Run { text: book.event_of(other).name, style: look.strong },
    Run { text: " in {words.lanes(book, lanes)}" },
  ]
}

// Returns a line that names the events that are owed this floor before a bumped hold, if any are.
fn first_offer(book: Book, id: HoldId, booking: Booking) -> List<Line> {
  events = Set.of(book.ladder.owed_first(id, booking).map(other => book.hold(other).event)).keys()
  if events.is_empty() { return [] }
  [
    [
      Run { text: "  Offer it first to ", style: look.warning },
      Run { text: events.map(event => book.events[event].name).join(", "), style: look.strong },
    ],
  ]
}

pub fn of_event(book: Book, event: EventId) -> List<Line> {
  // **Nobody who is ahead is hidden.**
  claim every id: HoldId {
    if is_for(book, id, event) { names_all_ahead(result, book, id) }
  }

  var lines: List<Line> = [heading(book.events[event])]
  lines.append(own_challenge(book, event))
  ids = book.holds_of(event)
  for at, id in ids {
    invariant every done in ids[..at] { names_all_ahead(lines, book, done) }

    lines.push(summary(book, id))
    lines.append(challengers(book, id))
    lines.append(obstacles(book, id))
    if book.ladder.standing(id) is :reopened {
      lines.append(first_offer(book, id, book.hold(id).booking))
    }
  }

  lines
}
