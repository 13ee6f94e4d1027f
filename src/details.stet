// The lines that describe a hold or an event, and everyone who stands ahead of it.
import extra/tui { Run, Style }
import ./book { Book, Change, Event, would_be_cleared, is_for }
import ./calls { Position }
import ./floor { Booking, Day, Lane }
import ./ladder { EventId, HoldId, obstructs, stands_between }
import ./look
import ./words

part details/challenges

pub type Line = List<Run>

pub fn heading(event: Event) -> Line {
  contact = [event.client, event.phone].filter(part => not part.is_empty()).map(part => " · {part}")
  [Run { text: event.name, style: look.strong }, Run { text: contact.join("") }]
}

pub fn summary(book: Book, id: HoldId) -> Line {
  [
    look.badge(book.ladder.standing(id)),
    Run { text: "  {words.booking(book, book.hold(id).booking)}" },
  ]
}

// Returns a line for each hold that's ahead of this one, or that has its floor if it's bumped.
pub fn obstacles(book: Book, id: HoldId) -> List<Line> {
  claim names_all_ahead(result, book, id)

  book.ladder.in_the_way_of(id).map(other => obstacle(book, other, id))
}

spec fn names_all_ahead(lines: [Line], book: Book, id: HoldId) -> Bool {
  every other: HoldId {
    if obstructs(book.ladder.holds, other, id) {
      any line in lines { names(line, book, other) }
    }
  }
}

spec fn names(line: Line, book: Book, id: HoldId) -> Bool {
  hold = book.ladder.holds.get(id) else return false
  book.events.get(hold.event) is some(event) and line.get(1) is some(run) and run.text == event.name
}

fn obstacle(book: Book, other: HoldId, id: HoldId) -> Line {
  claim names(result, book, other)

  hold = book.hold(id)
  if hold.status is :bumped {
    rival(book, "sold to", other, book.hold(other).booking.lanes_shared_with(hold.booking))
  } else {
    rival(book, "behind", other, book.hold(other).lanes_ahead_of(hold))
  }
}

fn rival(book: Book, relation: Str, other: HoldId, lanes: [Lane]) -> Line {
  claim names(result, book, other)

  [
    Run { text: "  {relation} ", style: look.muted },
    Run { text: book.event_of(other).name, style: look.strong },
    Run { text: " in {words.lanes(book, lanes)}" },
  ]
}

// Returns a line that names the events that are owed this floor before a bumped hold, if any are.
fn first_offer(book: Book, id: HoldId, booking: Booking) -> List<Line> {
  events = Set.of(book.ladder.owed_first(id, booking).map(other => book.hold(other).event)).keys()
  if events.is_empty() { return [] }
  [
    [
      Run { text: "  Offer it first to ", style: look.warning },
      Run { text: events.map(event => book.events[event].name).join(", "), style: look.strong },
    ],
  ]
}

// Returns whom a change would pass over.
pub fn passed_over(book: Book, change: Change) -> List<Line> {
  claim if change is :trade_places(rising, falling) {
    names_all_between(result, book, rising, falling)
  }

  match change {
    :move(id, booking) => first_offer(book, id, booking)
    :trade_places(rising, falling) => book.ladder.passed_by_trade(rising, falling).map(other => {
      lanes = book.hold(other).lanes_between(book.hold(falling), book.hold(rising))
      rival(book, "It passes", other, lanes)
    })
    else => []
  }
}

pub spec fn names_all_between(lines: [Line], book: Book, rising: HoldId, falling: HoldId) -> Bool {
  every other: HoldId {
    if stands_between(book.ladder.holds, other, rising, falling) {
      any line in lines { names(line, book, other) }
    }
  }
}

pub spec fn names_all_cleared(lines: [Line], book: Book, cutoff: Day) -> Bool {
  every id: HoldId {
    if would_be_cleared(book, id, cutoff) {
      any line in lines { names(line, book, id) }
    }
  }
}

// Returns a line for each event that would be cleared, with its standing.
fn cleared(book: Book, cutoff: Day) -> List<Line> {
  claim names_all_cleared(result, book, cutoff)

  book.events_to_clear(cutoff).map(event => with_standing(book, event))
}

fn with_standing(book: Book, event: EventId) -> Line {
  claim every id: HoldId {
    if is_for(book, id, event) { names(result, book, id) }
  }

  [
    Run { text: "  " },
    Run { text: book.events[event].name, style: look.strong },
    Run { text: ": " },
    look.badge(book.standing_of(event)),
  ]
}

pub fn of_event(book: Book, event: EventId) -> List<Line> {
  // **Nobody who is ahead is hidden.**
  claim every id: HoldId {
    if is_for(book, id, event) { names_all_ahead(result, book, id) }
  }

  var lines: List<Line> = [heading(book.events[event])]
  lines.append(own_challenge(book, event))
  ids = book.holds_of(event)
  for at, id in ids {
    invariant every done in ids[..at] { names_all_ahead(lines, book, done) }

    lines.push(summary(book, id))
    lines.append(challengers(book, id))
    lines.append(obstacles(book, id))
    if book.ladder.standing(id) is :reopened {
      lines.append(first_offer(book, id, book.hold(id).booking))
    }
  }

  lines
}

// Returns whom to call about an event, and what to say. It corrects whatever they may believe.
pub fn call(book: Book, event: EventId) -> List<Line> {
  var lines: List<Line> = [heading(book.events[event])], is_first_somewhere = false
  listed = book.holds_of(event)
    .filter(id => book.calls.last_heard.has(id))
    .map(id => (id, calls.position(book.ladder, id)))

  // The end of a long call is off the screen, so the deadlines come first.
  for (id, now) in listed.sorted_by(((_, place)) => calls.urgency(place.deadline, place.booking)) {
    beliefs = book.calls.beliefs(id)
    heard = beliefs.last_where(each => each.is_released or each.standing != now.standing) else now
    kind = look.of(now.standing)
    lines.push([
      Run {
        text: "  {kind.mark} {words.news(heard, now.standing)}",
        style: Style { color: kind.color },
      },
    ])
    lines.push([Run { text: "    {words.booking(book, now.booking)}" }])
    if beliefs.last_where(each => each.booking != now.booking) is some(elsewhere) {
      lines.push([Run { text: "    Moved from {words.booking(book, elsewhere.booking)}" }])
    }

    lines.append(notice(beliefs, now))
    if now.standing is :reopened { lines.append(first_offer(book, id, now.booking)) }
    if now.standing is :first { is_first_somewhere = true }
  }

  for release in book.releases_of(event) {
    fate = if release.is_cleared { "Over and cleared" } else { "Released" }
    lines.push([
      Run { text: "  {fate} (was {words.standing(release.heard.standing)}).", style: look.warning },
    ])
    lines.push([Run { text: "    {words.booking(book, release.heard.booking)}" }])
    if release.missed is some(deadline) {
      lines.push([Run { text: "    Missed the deadline of {words.date(deadline)}." }])
    }
  }

  if is_first_somewhere and book.standing_of(event) is not :first {
    lines.push([
      Run { text: "  The event isn't first yet for all of its other space.", style: look.warning },
    ])
  }

  lines
}

// What a call says of a hold's deadline. It never names the challenger.
fn notice(beliefs: [Position], now: Position) -> List<Line> {
  deadline = now.deadline else {
    if beliefs.all(each => each.deadline is none) { return [] }
    return [[Run { text: "    No longer challenged." }]]
  }

  var lines: List<Line> = [
    [
      Run {
        text: "    Challenged: sign or release by {words.date(deadline)}.",
        style: look.warning,
      },
    ],
  ]
  if now.standing is not :first {
    lines.push([Run { text: "    To sign, they must challenge those ahead." }])
  }

  lines
}
