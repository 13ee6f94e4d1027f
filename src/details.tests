import ./samples { Opening, book_of, booking }

fn said(book: Book, event: Int) -> List<Text> {
  call(book, EventId(event))[1..].map(line => "{line.map(run => run.text).join("").trim()}")
}

test "a call gives a hold's deadline, and says when a notice that was heard of has ended" {
  book = book_of(["Gala", "Expo", "Fair"].map(name => (name, booking("A", 10, 1))))
    .after(:challenge(EventId(3), 5))
  expect said(book, 1) == [
    "★ Still first in line.",
    "Ballroom A, 11 Jan 1970",
    "Challenged: sign or release by 6 Jan 1970.",
  ]
  expect said(book, 2)[2..]
    == ["Challenged: sign or release by 6 Jan 1970.", "To sign, they must challenge those ahead."]

  sold = book.after(:tick_off(EventId(1), 1)).after(:confirm(EventId(1)))
  expect said(sold, 1) == ["■ Confirmed.", "Ballroom A, 11 Jan 1970", "No longer challenged."]
  expect said(sold, 2) == ["× Bumped: the space is sold. Offer another.", "Ballroom A, 11 Jan 1970"]
}

type Deadline = Int where 1 <= it <= 3

// The tenant has a hold on each of these days. It's challenged if it has a deadline, and otherwise
// confirmed.
test "a call goes by deadline, and then by date" (holds: [(Opening, Deadline?); 8]) {
  deadlines = Map.of_pairs(holds)
  var book = book_of([("Tenant", booking("A", 0, 1))])
  for day, deadline in deadlines {
    if deadline is none {
      book = book.after(:add_hold(EventId(1), booking("A", day, 1)))
    }
  }

  book = book.after(:confirm(EventId(1)))
  for day, deadline in deadlines {
    due = deadline else continue
    book = book
      .after(:add_hold(EventId(1), booking("A", day, 1)))
      .after(:add_event(Event { name: "Rival" }, booking("A", day, 1)))
      .after(:challenge(EventId(book.events.size + 1), due))
  }

  var expected = List<Text>()
  turns: List<Deadline?> = [1, 2, 3, none]
  for turn in turns {
    if turn is none { expected.push("Ballroom A, 1 Jan 1970") }
    for day in deadlines.keys().sorted() {
      if deadlines[day] == turn { expected.push("Ballroom A, {day + 1} Jan 1970") }
    }
  }

  expect said(book, 1).filter(line => line.starts_with("Ballroom")) == expected
}
