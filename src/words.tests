import ./samples

test "a span of days repeats only what differs" {
  expect day_span(0, 0) == "1 Jan 1970" and day_span(0, 2) == "1–3 Jan 1970"
  expect day_span(30, 31) == "31 Jan–1 Feb 1970"
  expect day_span(364, 365) == "31 Dec 1970–1 Jan 1971"
  expect day_span(0, 365) == "1 Jan 1970–1 Jan 1971"
}

expect [1, 2, 3, 4, 11, 12, 13, 21, 112].map(ordinal).join(" ")
  == "1st 2nd 3rd 4th 11th 12th 13th 21st 112th"

test "lanes are described as blocks, which leave out the gaps" {
  book = samples.book_of([])
  held = samples.booking("A-B", 1, 2, setup_days: 1)
  block = held.lanes_shared_with(held)
  expect lanes(book, block) == "Ballroom A-B, 1–3 Jan 1970"
  expect lanes(book, block.filter(each => each != samples.lane("B", 1)))
    == "Ballroom A, 1–3 Jan 1970; Ballroom B, 1 Jan 1970 and 3 Jan 1970"
  expect lanes(book, [samples.lane("A", 0), samples.lane("C", 0)])
    == "Ballroom A, 1 Jan 1970; Ballroom C, 1 Jan 1970"
}

test "the news says what has changed" {
  heard = Position { booking: samples.booking("A", 10, 1), standing: :behind(3) }
  expect news(heard, :first) == "Now first in line (was 3rd in line)."
  expect news(heard, :behind(3)) == "Still 3rd in line."
}
