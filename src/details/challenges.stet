// The lines that describe a challenge, and the holds that it puts on notice.
part of details

// Returns the lanes in which a hold is ahead of any of an event's, by room and then by day.
fn contested(book: Book, id: HoldId, event: EventId) -> List<Lane> {
  book.holds_of(event)
    .flat_map(own => book.hold(id).lanes_ahead_of(book.hold(own)))
    .sorted_by(lane => (lane.room, lane.day))
}

fn own_challenge(book: Book, event: EventId) -> List<Line> {
  deadline = book.ladder.challenges.get(event) else return []
  [
    [
      Run {
        text: "Its own challenge has a deadline of {words.date(deadline)}.",
        style: look.strong,
      },
    ],
  ]
}

// Returns a hold's deadline and each event that has challenged it, if it's on notice.
fn challengers(book: Book, id: HoldId) -> List<Line> {
  deadline = book.ladder.deadline(id) else return []
  title = "  {look.notice_mark} On notice: sign or release by {words.date(deadline)}."
  [warning(title)] + book.ladder.challengers_of(id).map(event => [
    Run { text: "    challenged by ", style: look.muted },
    Run { text: book.events[event].name, style: look.strong },
    Run { text: ", with a deadline of {words.date(book.ladder.challenges[event])}" },
  ])
}

// Returns how a challenge stands, and each hold that's ahead.
pub fn challenge(book: Book, event: EventId, today: Day) -> List<Line> {
  progress = book.progress_of(event, today)
  var lines: List<Line> = [
    heading(book.events[event]),
    [
      Run { text: "  Deadline {words.date(book.ladder.challenges[event])}: " },
      Run {
        text: words.progress(progress),
        style: if progress is :overdue { look.warning } else { look.strong },
      },
    ],
  ]
  for id in book.holds_ahead_of(event) { lines.append(challenged_hold(book, id, event)) }
  lines
}

fn challenged_hold(book: Book, id: HoldId, challenger: EventId) -> List<Line> {
  deadline = book.ladder.deadline(id) else panic("a hold that's ahead of a challenger is on notice")
  told = if book.calls.told_in_time(book.ladder, id) {
    Run { text: "told in time" }
  } else {
    Run { text: "not told in time", style: look.warning }
  }

  mark: Line = [Run { text: "  {look.notice_mark} ", style: look.muted }]
  [
    mark + heading(book.event_of(id)),
    [Run { text: "    {words.booking(book, book.hold(id).booking)}" }],
    [Run { text: "    Ahead in {words.lanes(book, contested(book, id, challenger))}" }],
    [Run { text: "    Has until {words.date(deadline)}: " }, told],
  ]
}
