// Who is ahead of whom, and who is really first.
part of ladder

// Returns the lanes in which this hold is ahead of the other.
pub fn Hold.lanes_ahead_of(self, other: Hold) -> List<Lane> {
  claim every lane: Lane { result.has(lane) == is_ahead(self, other, lane) }

  if @status is :bumped or other.status is :bumped { return [] }
  @booking.lanes_shared_with(other.booking).filter(lane => @ticket_in(lane) < other.ticket_in(lane))
}

fn Hold.is_ever_ahead_of(self, other: Hold) -> Bool {
  claim result == any lane: Lane { is_ahead(self, other, lane) }

  @booking.overlaps(other.booking) and not @lanes_ahead_of(other).is_empty()
}

// Returns every hold that's ahead of this one in any lane.
pub fn Ladder.ahead_of(self, id: HoldId) -> List<HoldId> {
  require @holds.has(id)

  claim every other: HoldId {
    result.has(other)
      == (@holds.has(other) and any lane: Lane { is_ahead(@holds[other], @holds[id], lane) })
  }

  hold = @holds[id]
  @holds.filter_map((other_id, other) => if other.is_ever_ahead_of(hold) { other_id } else { none })
}

// Returns the holds that stand in a lane, from the front.
pub fn Ladder.line(self, lane: Lane) -> List<HoldId> {
  claim every id: HoldId {
    result.has(id) == (@holds.get(id) is some(hold) and stands_in(hold, lane))
  }

  claim every front in 0..result.size {
    every back in front + 1..result.size {
      not is_ahead(@holds[result[back]], @holds[result[front]], lane)
    }
  }

  var ids = @holds.filter_map((id, hold) => {
    if hold.status is not :bumped and hold.booking.covers(lane) { id } else { none }
  })

  ids.sort_by(id => @holds[id].ticket_in(lane))
  ids
}

pub fn Ladder.bumped_from(self, lane: Lane) -> List<HoldId> {
  @holds.filter_map((id, hold) => if hold.status is :bumped and hold.booking.covers(lane) {
    id
  } else {
    none
  })
}

// Returns just the holds that touch these days, which is all that a calendar needs to search.
pub fn Ladder.during(self, first: Day, last: Day) -> Ladder {
  holds = @holds.filter(
    (_, hold) => hold.booking.dates.first_day() <= last and first <= hold.booking.dates.last_day()
  )
  Ladder { holds, next_number: @next_number }
}

pub type Standing =
  | confirmed
  | first
  | behind(Int)  // It has this rank in its worst lane.
  | bumped
  | reopened  // It was bumped, but none of its floor is sold any more.

// What it means to be first: in every lane that it needs, it's ahead of everyone else who's there.
pub spec fn leads_everywhere(holds: Map<HoldId, Hold>, id: HoldId) -> Bool {
  holds.get(id) is some(hold) and hold.status is :tentative and every other_id, other in holds {
    every lane: Lane {
      if other_id != id and needs(hold.booking, lane) and stands_in(other, lane) {
        is_ahead(hold, other, lane)
      }
    }
  }
}

pub fn Ladder.standing(self, id: HoldId) -> Standing {
  require @holds.has(id)

  // **Really first.**
  claim (result is :first) == leads_everywhere(@holds, id)
  claim (result is :confirmed) == (@holds[id].status is :confirmed)

  match @holds[id].status {
    :confirmed => :confirmed
    :bumped => if @sales_on(@holds[id].booking).is_empty() { :reopened } else { :bumped }
    :tentative => {
      ahead = @ahead_of(id)
      if ahead.is_empty() { :first } else { :behind(@worst_rank(id, ahead)) }
    }
  }
}

// Two clients are never both told that they're first for the same floor, or one that it's first for
// floor that's sold.
pub proof fn first_is_never_promised_twice(ladder: Ladder, id: HoldId, other: HoldId, lane: Lane) {
  require id != other, ladder.holds.has(id), ladder.holds.has(other)
  require needs(ladder.holds[id].booking, lane), needs(ladder.holds[other].booking, lane)

  claim if leads_everywhere(ladder.holds, id) {
    not leads_everywhere(ladder.holds, other) and ladder.holds[other].status is not :confirmed
  }
}

// Returns the confirmed holds that have any of this floor.
pub fn Ladder.sales_on(self, booking: Booking) -> List<HoldId> {
  @holds.filter_map((id, hold) => if hold.status is :confirmed and hold.occupies(booking) {
    id
  } else {
    none
  })
}

fn Ladder.worst_rank(self, id: HoldId, ahead: [HoldId]) -> Int {
  var counts = Map<Lane, Int>()
  for other in ahead {
    for lane in @holds[other].lanes_ahead_of(@holds[id]) { counts.increment(lane) }
  }

  1 + (counts.values().max() else panic("a hold that is ahead is ahead in some lane"))
}
