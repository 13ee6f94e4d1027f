// The lines that describe a hold or an event, and everyone who stands ahead of it.
import extra/tui { Run, Style }
import ./book { Book, Event }
import ./calls
import ./floor { Lane }
import ./ladder { EventId, HoldId }
import ./look
import ./words

pub type Line = List<Run>

pub fn heading(event: Event) -> Line {
  contact = [event.client, event.phone].filter(part => not part.is_empty()).map(part => " · {part}")
  [Run { text: event.name, style: look.strong }, Run { text: contact.join("") }]
}

pub fn summary(book: Book, id: HoldId) -> Line {
  [
    look.badge(book.ladder.standing(id)),
    Run { text: "  {words.booking(book, book.hold(id).booking)}" },
  ]
}

// Returns a line for each hold that's ahead of this one, or that has its floor if it's bumped.
pub fn obstacles(book: Book, id: HoldId) -> List<Line> {
  hold = book.hold(id)
  if hold.status is :bumped {
    return book.ladder.sales_on(hold.booking).map(other => {
      obstacle("sold to", book, other, book.hold(other).booking.lanes_shared_with(hold.booking))
    })
  }

  book.ladder.ahead_of(id)
    .map(other => obstacle("behind", book, other, book.hold(other).lanes_ahead_of(hold)))
}

fn obstacle(relation: Str, book: Book, other: HoldId, lanes: [Lane]) -> Line {
  [
    Run { text: "  {relation} ", style: look.muted },
    Run { text: book.event_of(other).name, style: look.strong },
    Run { text: " in {words.lanes(book, lanes)}" },
  ]
}

pub fn of_event(book: Book, event: EventId) -> List<Line> {
  var lines: List<Line> = [heading(book.events[event])]
  for id in book.holds_of(event) {
    lines.push(summary(book, id))
    lines.append(obstacles(book, id))
  }

  lines
}

// Returns whom to call about an event, and what to say.
pub fn call(book: Book, event: EventId) -> List<Line> {
  var lines: List<Line> = [heading(book.events[event])], is_first_somewhere = false
  for id in book.holds_of(event) {
    heard = book.calls.last_heard.get(id) else continue
    now = calls.position(book.ladder, id)
    kind = look.of(now.standing)
    lines.push([
      Run {
        text: "  {kind.mark} {words.news(heard.standing, now.standing)}",
        style: Style { color: kind.color },
      },
    ])
    lines.push([Run { text: "    {words.booking(book, now.booking)}" }])
    if heard.booking != now.booking {
      lines.push([Run { text: "    Moved from {words.booking(book, heard.booking)}" }])
    }

    if now.standing is :first { is_first_somewhere = true }
  }

  if is_first_somewhere and book.standing_of(event) is not :first {
    lines.push([
      Run { text: "  The event isn't first yet for all of its other space.", style: look.warning },
    ])
  }

  lines
}
