// The lines of a question that say whom its change would touch.
part of details

// Returns whom a change would pass over.
pub fn passed_over(book: Book, change: Change) -> List<Line> {
  claim if change is :trade_places(rising, falling) {
    names_all_between(result, book, rising, falling)
  }

  match change {
    :move(id, booking) => first_offer(book, id, booking)
    :trade_places(rising, falling) => book.ladder.passed_by_trade(rising, falling).map(other => {
      lanes = book.hold(other).lanes_between(book.hold(falling), book.hold(rising))
      rival(book, "It passes", other, lanes)
    })
    else => []
  }
}

pub spec fn names_all_between(lines: [Line], book: Book, rising: HoldId, falling: HoldId) -> Bool {
  every other: HoldId {
    if stands_between(book.ladder.holds, other, rising, falling) {
      any line in lines { names(line, book, other) }
    }
  }
}

// Returns whom a challenge, a lapse or a clearing would touch, under their own titles.
pub fn effects(book: Book, change: Change) -> List<Line> {
  claim if change is :clear(cutoff) { names_all_cleared(result, book, cutoff) }

  match change {
    :challenge(event, _) => titled("On notice:", book.holds_ahead_of(event).map(id => {
      rival(book, look.notice_mark, id, contested(book, id, event))
    }))
    :lapse(event, _) => {
      ahead = book.holds_ahead_of(event)
      going = ahead.filter(id => book.reprieve(id) is none).map(id => fate(book, id, ""))
      staying =
        ahead.filter_map(id => book.reprieve(id).map(why => fate(book, id, words.reprieve(why))))
      titled("These go:", going) + titled("These stay:", staying)
    }
    :clear(cutoff) => titled("These go:", cleared(book, cutoff))
    else => []
  }
}

fn fate(book: Book, id: HoldId, why: Str) -> Line {
  [
    Run { text: "  {book.event_of(id).name}", style: look.strong },
    Run { text: "{why}: {words.booking(book, book.hold(id).booking)}" },
  ]
}

pub spec fn names_all_cleared(lines: [Line], book: Book, cutoff: Day) -> Bool {
  every id: HoldId {
    if would_be_cleared(book, id, cutoff) {
      any line in lines { names(line, book, id) }
    }
  }
}

// Returns a line for each event that would be cleared, with its standing.
fn cleared(book: Book, cutoff: Day) -> List<Line> {
  claim names_all_cleared(result, book, cutoff)

  book.events_to_clear(cutoff).map(event => with_standing(book, event))
}

fn with_standing(book: Book, event: EventId) -> Line {
  claim every id: HoldId {
    if is_for(book, id, event) { names(result, book, id) }
  }

  [
    Run { text: "  " },
    Run { text: book.events[event].name, style: look.strong },
    Run { text: ": " },
    look.badge(book.standing_of(event)),
  ]
}
