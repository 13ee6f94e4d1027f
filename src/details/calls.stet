// The lines of a call to a client.
part of details

// Returns whom to call about an event, and what to say.
pub fn call(book: Book, event: EventId) -> List<Line> {
  listed = listed_holds(book, event)
  var lines: List<Line> = [heading(book.events[event])]
  for (id, now) in listed { lines.append(hold_news(book, id, now)) }
  for release in book.releases_of(event) { lines.append(release_news(book, release)) }

  is_first_somewhere = listed.any(((_, now)) => now.standing is :first)
  if is_first_somewhere and book.standing_of(event) is not :first {
    lines.push(warning("  The event isn't first yet for all of its other space."))
  }

  lines
}

// The end of a long call is off the screen, so the holds with a deadline come first.
fn listed_holds(book: Book, event: EventId) -> List<(HoldId, Position)> {
  book.holds_of(event)
    .filter(id => book.calls.believed.has(id))
    .map(id => (id, calls.position(book.ladder, id)))
    .sorted_by(((_, now)) => calls.urgency(now.deadline, now.booking))
}

// Says how a hold stands now, and corrects whatever its client may believe.
fn hold_news(book: Book, id: HoldId, now: Position) -> List<Line> {
  beliefs = book.calls.beliefs(id)
  heard =
    beliefs.last_where(each => each.departure is not none or each.standing != now.standing) else now
  kind = look.of(now.standing)
  text = "  {kind.mark} {words.news(heard, now.standing)}"
  var lines: List<Line> = [
    [Run { text, style: Style { color: kind.color } }],
    plain("    {words.booking(book, now.booking)}"),
  ]
  if beliefs.last_where(each => each.booking != now.booking) is some(elsewhere) {
    lines.push(plain("    Moved from {words.booking(book, elsewhere.booking)}"))
  }

  lines.append(deadline_news(beliefs, now))
  if now.standing is :reopened { lines.append(first_offer(book, id, now.booking)) }
  lines
}

// It never names the challenger.
fn deadline_news(beliefs: [Position], now: Position) -> List<Line> {
  deadline = now.deadline else {
    if beliefs.all(each => each.deadline is none) { return [] }
    return [plain("    No longer challenged.")]
  }

  var lines: List<Line> = [warning("    Challenged: sign or release by {words.date(deadline)}.")]
  if now.standing is not :first {
    lines.push(plain("    To sign, they must challenge those ahead."))
  }

  lines
}

fn release_news(book: Book, release: Release) -> List<Line> {
  why = words.departure(release.departure)
  var lines: List<Line> = [
    warning("  {why} (was {words.standing(release.heard.standing)})."),
    plain("    {words.booking(book, release.heard.booking)}"),
  ]
  if release.departure is :lapsed(deadline) {
    lines.push(plain("    Missed the deadline of {words.date(deadline)}."))
  }

  lines
}
