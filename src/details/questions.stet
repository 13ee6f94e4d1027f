// The lines of a question that say whom its change would touch.
part of details

// A title that doesn't wrap is cut short on a narrow screen.
pub data Section { title: Text, lines: List<Line>, title_wraps: Bool = true }

// Returns whom a change would pass over, put on notice, release or clear. A section may be empty.
pub fn touched(book: Book, change: Change) -> List<Section> {
  claim if change is :trade_places(rising, falling) {
    any section in result { names_all_between(section.lines, book, rising, falling) }
  }

  claim if change is :clear(cutoff) {
    any section in result { names_all_cleared(section.lines, book, cutoff) }
  }

  match change {
    :move(id, booking) => [passed_over(first_offer(book, id, booking))]
    :trade_places(rising, falling) => [passed_over(between(book, rising, falling))]
    :challenge(event, _) => [Section { title: "On notice:", lines: put_on_notice(book, event) }]
    :lapse(event, _) => lapsing(book, event)
    :clear(cutoff) => [Section { title: "These go:", lines: cleared(book, cutoff) }]
    else => []
  }
}

fn passed_over(take lines: List<Line>) -> Section {
  Section { title: "That passes someone over:", lines, title_wraps: false }
}

pub spec fn names_all_between(lines: [Line], book: Book, rising: HoldId, falling: HoldId) -> Bool {
  every other: HoldId {
    if stands_between(book.ladder.holds, other, rising, falling) {
      any line in lines { names(line, book, other) }
    }
  }
}

fn between(book: Book, rising: HoldId, falling: HoldId) -> List<Line> {
  claim names_all_between(result, book, rising, falling)

  book.ladder.passed_by_trade(rising, falling).map(other => {
    lanes = book.hold(other).lanes_between(book.hold(falling), book.hold(rising))
    rival(book, "It passes", other, lanes)
  })
}

fn put_on_notice(book: Book, challenger: EventId) -> List<Line> {
  book.holds_ahead_of(challenger)
    .map(id => rival(book, look.notice_mark, id, contested(book, id, challenger)))
}

fn lapsing(book: Book, challenger: EventId) -> List<Section> {
  ahead = book.holds_ahead_of(challenger)
  going = ahead.filter(id => book.reprieve(id) is none).map(id => fate(book, id, ""))
  staying =
    ahead.filter_map(id => book.reprieve(id).map(why => fate(book, id, words.reprieve(why))))
  [Section { title: "These go:", lines: going }, Section { title: "These stay:", lines: staying }]
}

fn fate(book: Book, id: HoldId, why: Str) -> Line {
  [
    Run { text: "  {book.event_of(id).name}", style: look.strong },
    Run { text: "{why}: {words.booking(book, book.hold(id).booking)}" },
  ]
}

pub spec fn names_all_cleared(lines: [Line], book: Book, cutoff: Day) -> Bool {
  every id: HoldId {
    if would_be_cleared(book, id, cutoff) {
      any line in lines { names(line, book, id) }
    }
  }
}

// Returns a line for each event that would be cleared, with its standing.
fn cleared(book: Book, cutoff: Day) -> List<Line> {
  claim names_all_cleared(result, book, cutoff)

  book.events_to_clear(cutoff).map(event => with_standing(book, event))
}

fn with_standing(book: Book, event: EventId) -> Line {
  claim every id: HoldId {
    if is_for(book, id, event) { names(result, book, id) }
  }

  [
    Run { text: "  " },
    Run { text: book.events[event].name, style: look.strong },
    Run { text: ": " },
    look.badge(book.standing_of(event)),
  ]
}
