// The lines that describe a challenge, and the holds that it puts on notice.
part of details

// Returns whom a change to a challenge would touch, under their own titles.
pub fn effects(book: Book, change: Change) -> List<Line> {
  match change {
    :challenge(event, _) => titled("On notice:", book.holds_ahead_of(event).map(id => {
      rival(book, look.notice_mark, id, contested(book, id, event))
    }))
    else => []
  }
}

fn titled(title: Str, lines: List<Line>) -> List<Line> {
  if lines.is_empty() { return [] }
  heading: List<Line> = [[Run { text: title, style: look.warning }]]
  heading + lines
}

// Returns the lanes in which a hold is ahead of any of an event's, by room and then by day.
fn contested(book: Book, id: HoldId, event: EventId) -> List<Lane> {
  book.holds_of(event)
    .flat_map(own => book.hold(id).lanes_ahead_of(book.hold(own)))
    .sorted_by(lane => (lane.room, lane.day))
}
