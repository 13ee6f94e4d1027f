// Which events are over, and can be cleared out of the book.
part of book

pub data NothingToClear { cutoff: Day }

// Returns all the holds of each event whose holds all ended before the cutoff.
fn Book.holds_to_clear(self, cutoff: Day) -> List<HoldId> {
  staying = Set.of(@ladder.holds.filter_map((_, hold) => {
    if hold.booking.dates.last_day() >= cutoff { hold.event } else { none }
  }))

  @ladder.holds.filter_map((id, hold) => if staying.has(hold.event) { none } else { id })
}

// Returns the events whose holds all ended before the cutoff, from the earliest hold.
pub fn Book.events_to_clear(self, cutoff: Day) -> List<EventId> {
  @events_of(@holds_to_clear(cutoff))
}
