import ./samples { book_of, booking }

fn said(book: Book, event: Int) -> List<Text> {
  call(book, EventId(event))[1..].map(line => "{line.map(run => run.text).join("").trim()}")
}

test "a call gives a hold's deadline, and says when a notice that was heard of has ended" {
  book = book_of(["Gala", "Expo", "Fair"].map(name => (name, booking("A", 10, 1))))
    .after(:challenge(EventId(3), 5))
  expect said(book, 1) == [
    "★ Still first in line.",
    "Ballroom A, 11 Jan 1970",
    "Challenged: sign or release by 6 Jan 1970.",
  ]
  expect said(book, 2)[2..]
    == ["Challenged: sign or release by 6 Jan 1970.", "To sign, they must challenge those ahead."]

  sold = book.after(:tick_off(EventId(1), 1)).after(:confirm(EventId(1)))
  expect said(sold, 1) == ["■ Confirmed.", "Ballroom A, 11 Jan 1970", "No longer challenged."]
  expect said(sold, 2) == ["× Bumped: the space is sold. Offer another.", "Ballroom A, 11 Jan 1970"]
}
