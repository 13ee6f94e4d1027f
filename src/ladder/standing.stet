// Who is ahead of whom, and who is really first.
part of ladder

// Returns the lanes in which this hold is ahead of the other.
pub fn Hold.lanes_ahead_of(self, other: Hold) -> List<Lane> {
  claim every lane: Lane { result.has(lane) == is_ahead(self, other, lane) }
  claim result.all_distinct(lane => lane)

  if @status is :bumped or other.status is :bumped { return [] }
  @booking.lanes_shared_with(other.booking).filter(lane => @ticket_in(lane) < other.ticket_in(lane))
}

fn Hold.is_ever_ahead_of(self, other: Hold) -> Bool {
  claim result == any lane: Lane { is_ahead(self, other, lane) }

  @booking.overlaps(other.booking) and not @lanes_ahead_of(other).is_empty()
}

// Returns every hold that's ahead of this one in any lane.
pub fn Ladder.ahead_of(self, id: HoldId) -> List<HoldId> {
  require @holds.has(id)

  claim every other: HoldId {
    result.has(other)
      == (@holds.has(other) and any lane: Lane { is_ahead(@holds[other], @holds[id], lane) })
  }

  claim result.all_distinct(other => other)

  hold = @holds[id]
  @holds.filter_map((other_id, other) => if other.is_ever_ahead_of(hold) { other_id } else { none })
}

// Returns the holds that stand in a lane, from the front.
pub fn Ladder.line(self, lane: Lane) -> List<HoldId> {
  claim every id: HoldId {
    result.has(id) == (@holds.get(id) is some(hold) and stands_in(hold, lane))
  }

  claim every front in 0..result.size {
    every back in front + 1..result.size {
      not is_ahead(@holds[result[back]], @holds[result[front]], lane)
    }
  }

  var ids = @holds.filter_map((id, hold) => {
    if hold.status is not :bumped and hold.booking.covers(lane) { id } else { none }
  })

  ids.sort_by(id => @holds[id].ticket_in(lane))
  ids
}

// Returns the holds that were bumped from a lane, in the order that they'd have in it.
pub fn Ladder.bumped_from(self, lane: Lane) -> List<HoldId> {
  claim every id: HoldId {
    result.has(id)
      == (@holds.get(id) is some(hold) and hold.status is :bumped and needs(hold.booking, lane))
  }

  claim every front in 0..result.size {
    every back in front + 1..result.size {
      not comes_before(@holds[result[back]], @holds[result[front]], lane)
    }
  }

  var ids = @holds.filter_map((id, hold) => {
    if hold.status is :bumped and hold.booking.covers(lane) { id } else { none }
  })

  ids.sort_by(id => @holds[id].ticket_in(lane))
  ids
}

// Returns just the holds that touch these days, which is all that a calendar needs to search. It
// has no challenges.
pub fn Ladder.during(self, first: Day, last: Day) -> Ladder {
  claim every id, hold in result.holds { identical(@holds.get(id), some(hold)) }
  claim every id, hold in @holds {
    every lane: Lane {
      if needs(hold.booking, lane) and first <= lane.day <= last { result.holds.has(id) }
    }
  }

  holds = @holds.filter(
    (_, hold) => hold.booking.dates.first_day() <= last and first <= hold.booking.dates.last_day()
  )
  Ladder { holds, next_number: @next_number }
}

pub type Standing =
  | confirmed
  | first
  | behind(Int)  // It has this rank in its worst lane.
  | bumped
  | reopened  // It was bumped, but none of its floor is sold any more.

// What it means to be first: in every lane that it needs, it's ahead of everyone else who's there.
pub spec fn leads_everywhere(holds: Map<HoldId, Hold>, id: HoldId) -> Bool {
  holds.get(id) is some(hold) and hold.status is :tentative and every other_id, other in holds {
    every lane: Lane {
      if other_id != id and needs(hold.booking, lane) and stands_in(other, lane) {
        is_ahead(hold, other, lane)
      }
    }
  }
}

// A hold's rank in a lane is one more than the number of holds that are ahead of it there.
pub spec fn rank_in(holds: Map<HoldId, Hold>, hold: Hold, lane: Lane) -> Int {
  1 + those_ahead(holds.keys(), holds, hold, lane).size
}

spec fn those_ahead(ids: [HoldId], holds: Map<HoldId, Hold>, hold: Hold, lane: Lane) -> [HoldId] {
  claim if ids.all_distinct(id => id) { result.all_distinct(id => id) }
  claim every id: HoldId {
    result.has(id) == (ids.has(id) and holds.get(id) is some(other) and is_ahead(other, hold, lane))
  }

  ids.filter(id => holds.get(id) is some(other) and is_ahead(other, hold, lane))
}

pub spec fn is_worst_rank(holds: Map<HoldId, Hold>, hold: Hold, rank: Int) -> Bool {
  (any lane: Lane { rank_in(holds, hold, lane) == rank })
    and every lane: Lane { rank_in(holds, hold, lane) <= rank }
}

// The buyer is confirmed on some of the booking's floor.
pub spec fn has_bought(buyer: Hold, booking: Booking) -> Bool {
  buyer.status is :confirmed
    and any lane: Lane { needs(buyer.booking, lane) and needs(booking, lane) }
}

// What each standing means.
pub spec fn has_standing(holds: Map<HoldId, Hold>, id: HoldId, standing: Standing) -> Bool {
  opaque
  hold = holds.get(id) else return false
  is_sold = any _, buyer in holds { has_bought(buyer, hold.booking) }
  match standing {
    :confirmed => hold.status is :confirmed
    :first => leads_everywhere(holds, id)
    :behind(rank) => hold.status is :tentative
      and not leads_everywhere(holds, id)
      and rank >= 2
      and is_worst_rank(holds, hold, rank)
    :bumped => hold.status is :bumped and is_sold
    :reopened => hold.status is :bumped and not is_sold
  }
}

pub fn Ladder.standing(self, id: HoldId) -> Standing {
  require @holds.has(id)

  // **Really first.**
  claim (result is :first) == leads_everywhere(@holds, id)
  claim (result is :confirmed) == (@holds[id].status is :confirmed)
  claim every standing: Standing { has_standing(@holds, id, standing) == (standing == result) }

  match @holds[id].status {
    :confirmed => :confirmed
    :bumped => if @sales_on(@holds[id].booking).is_empty() { :reopened } else { :bumped }
    :tentative => {
      ahead = @ahead_of(id)
      if ahead.is_empty() { :first } else { :behind(@worst_rank(id, ahead)) }
    }
  }
}

// Two clients are never both told that they're first for the same floor, or one that it's first for
// floor that's sold.
pub proof fn first_is_never_promised_twice(ladder: Ladder, id: HoldId, other: HoldId, lane: Lane) {
  require id != other, ladder.holds.has(id), ladder.holds.has(other)
  require needs(ladder.holds[id].booking, lane), needs(ladder.holds[other].booking, lane)

  claim if leads_everywhere(ladder.holds, id) {
    not leads_everywhere(ladder.holds, other) and ladder.holds[other].status is not :confirmed
  }
}

// Returns the confirmed holds that have any of this floor.
pub fn Ladder.sales_on(self, booking: Booking) -> List<HoldId> {
  claim every id: HoldId {
    result.has(id) == (@holds.get(id) is some(buyer) and has_bought(buyer, booking))
  }

  @holds.filter_map((id, hold) => if hold.status is :confirmed and hold.occupies(booking) {
    id
  } else {
    none
  })
}

// The other is ahead of this hold somewhere, or has bought floor that this one was bumped from.
pub spec fn obstructs(holds: Map<HoldId, Hold>, other_id: HoldId, id: HoldId) -> Bool {
  other = holds.get(other_id) else return false
  hold = holds.get(id) else return false
  (any lane: Lane { is_ahead(other, hold, lane) })
    or (hold.status is :bumped and has_bought(other, hold.booking))
}

pub fn Ladder.in_the_way_of(self, id: HoldId) -> List<HoldId> {
  claim every other: HoldId { result.has(other) == obstructs(@holds, other, id) }

  hold = @holds[id]
  if hold.status is :bumped { @sales_on(hold.booking) } else { @ahead_of(id) }
}

fn Ladder.worst_rank(self, id: HoldId, ahead: [HoldId]) -> Int {
  proved require @holds.has(id) and ahead.all_distinct(other => other)
  proved require every other_id, other in @holds {
    every lane: Lane {
      if is_ahead(other, @holds[id], lane) { ahead.has(other_id) }
    }
  }

  claim result >= 2 and is_worst_rank(@holds, @holds[id], result)

  var counts = Map<Lane, Int>()
  for at, other in ahead {
    invariant every _, count in counts { count >= 1 }
    invariant every lane: Lane {
      (counts.get(lane) else 0) == those_ahead(ahead[..at], @holds, @holds[id], lane).size
    }

    spec before = counts
    lanes = @holds[other].lanes_ahead_of(@holds[id])
    for done, lane in lanes {
      invariant every _, count in counts { count >= 1 }
      invariant every each: Lane {
        (counts.get(each) else 0) == (before.get(each) else 0) + Int(lanes[..done].has(each))
      }

      counts.increment(lane)
    }
  }

  prove every lane: Lane {
    rank_in(@holds, @holds[id], lane) == 1 + (counts.get(lane) else 0)
  } by {
    same_ids_same_size(
      those_ahead(ahead, @holds, @holds[id], lane),
      those_ahead(@holds.keys(), @holds, @holds[id], lane),
    )
  }

  1 + (counts.values().max() else panic("a hold that is ahead is ahead in some lane"))
}

proof fn same_ids_same_size(ids: [HoldId], others: [HoldId]) {
  require ids.all_distinct(id => id), others.all_distinct(id => id)
  require every id: HoldId { ids.has(id) == others.has(id) }

  claim ids.size == others.size

  pigeonhole(ids, id => id, others)
  pigeonhole(others, id => id, ids)
}
