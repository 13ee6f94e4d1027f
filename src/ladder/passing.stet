// The holds that a change would pass over, though it doesn't name them.
part of ladder

// The other hold is open again, and comes before this bumped one in a lane that the booking needs.
pub spec fn is_owed_first(
  holds: Map<HoldId, Hold>,
  other_id: HoldId,
  id: HoldId,
  booking: Booking,
) -> Bool {
  other = holds.get(other_id) else return false
  hold = holds.get(id) else return false
  hold.status is :bumped
    and has_standing(holds, other_id, :reopened)
    and any lane: Lane { needs(booking, lane) and comes_before(other, hold, lane) }
}

// Returns the holds that are owed an offer of some of this floor before a bumped hold gets it.
// Those that share its opening lane come in their order there.
pub fn Ladder.owed_first(self, id: HoldId, booking: Booking) -> List<HoldId> {
  claim every other: HoldId {
    result.has(other) == is_owed_first(@holds, other, id, booking)
  }

  hold = @holds[id]
  if hold.status is not :bumped { return [] }
  earlier = @holds.filter_map((other_id, other) => {
    if other.status is :bumped and other.ever_comes_before(hold, booking) { other_id } else { none }
  })

  earlier
    .filter(other => @standing(other) is :reopened)
    .sorted_by(other => @holds[other].ticket_in(hold.booking.opening_lane()))
}

fn Hold.ever_comes_before(self, other: Hold, wanted: Booking) -> Bool {
  claim result == any lane: Lane { needs(wanted, lane) and comes_before(self, other, lane) }

  @booking.lanes_shared_with(other.booking)
    .any(lane => wanted.covers(lane) and @ticket_in(lane) < other.ticket_in(lane))
}

// In some lane, the other hold is in line behind `falling` and ahead of `rising`.
pub spec fn stands_between(
  holds: Map<HoldId, Hold>,
  other_id: HoldId,
  rising: HoldId,
  falling: HoldId,
) -> Bool {
  other = holds.get(other_id) else return false
  back = holds.get(rising) else return false
  front = holds.get(falling) else return false
  any lane: Lane { is_ahead(front, other, lane) and is_ahead(other, back, lane) }
}

// Returns the lanes in which this hold stands between the two.
pub fn Hold.lanes_between(self, front: Hold, back: Hold) -> List<Lane> {
  claim every lane: Lane {
    result.has(lane) == (is_ahead(front, self, lane) and is_ahead(self, back, lane))
  }

  if back.status is :bumped { return [] }
  front.lanes_ahead_of(self)
    .filter(lane => back.booking.covers(lane) and @ticket_in(lane) < back.ticket_in(lane))
}

pub fn Ladder.passed_by_trade(self, rising: HoldId, falling: HoldId) -> List<HoldId> {
  claim every other: HoldId {
    result.has(other) == stands_between(@holds, other, rising, falling)
  }

  back = @holds[rising]
  front = @holds[falling]
  @holds.filter_map((id, other) => if other.lanes_between(front, back).is_empty() {
    none
  } else {
    id
  })
}
