// Releasing and confirming, which promote the holds that remain.
part of ladder

// No two holds that are in a lane before and after have changed places in it.
spec fn keeps_order(before: Map<HoldId, Hold>, after: Map<HoldId, Hold>) -> Bool {
  every id, hold in after {
    every other_id, other in after {
      every lane: Lane {
        if stands_in(hold, lane) and stands_in(other, lane) {
          before.has(id)
            and before.has(other_id)
            and is_ahead(hold, other, lane) == is_ahead(before[id], before[other_id], lane)
        }
      }
    }
  }
}

// Removes all of an event's holds.
pub fn Ladder.release(edit self, event: EventId) {
  claim every id: HoldId {
    if (old @holds).get(id) is some(hold) and hold.event != event {
      identical(@holds.get(id), some(hold))
    } else {
      not @holds.has(id)
    }
  }

  // **Promotion keeps the order.**
  claim keeps_order(old @holds, @holds)

  // Nobody else who was first stops being first.
  claim every id, _ in @holds {
    if leads_everywhere(old @holds, id) { leads_everywhere(@holds, id) }
  }

  claim keeps_open(old @challenges, @challenges, @holds)

  @holds.retain((_, hold) => hold.event != event)
  close_finished(edit @challenges, @holds)
}

// Removes one hold, and leaves its event's others.
pub fn Ladder.release_hold(edit self, id: HoldId) {
  claim not @holds.has(id)
  claim every other: HoldId {
    other == id or identical(@holds.get(other), (old @holds).get(other))
  }

  claim keeps_order(old @holds, @holds)
  claim keeps_open(old @challenges, @challenges, @holds)

  @release_holds([id])
}

// Removes several holds at once, and leaves their events' others.
pub fn Ladder.release_holds(edit self, ids: [HoldId]) {
  claim every id: HoldId {
    if ids.has(id) { not @holds.has(id) } else { identical(@holds.get(id), (old @holds).get(id)) }
  }

  claim keeps_order(old @holds, @holds)
  claim keeps_open(old @challenges, @challenges, @holds)

  @holds.retain((id, _) => not ids.has(id))
  close_finished(edit @challenges, @holds)
}

pub spec fn can_confirm(holds: Map<HoldId, Hold>, event: EventId) -> Bool {
  has_work = any _, hold in holds { hold.event == event and hold.status is not :confirmed }
  has_work and every id, hold in holds {
    hold.event != event or hold.status is :confirmed or leads_everywhere(holds, id)
  }
}

fn Ladder.refusal_to_confirm(self, event: EventId) -> Refusal? {
  claim (result is none) == can_confirm(@holds, event)

  for id, hold in @holds {
    if hold.event != event or hold.status is :confirmed { continue }
    if @standing(id) is not :first { return :not_first(id) }
  }

  has_work = @holds.any((_, hold) => hold.event == event and hold.status is not :confirmed)
  if has_work { none } else { :nothing_to_confirm }
}

// Confirms all of an event's holds or none of them, and bumps every hold that shares their floor.
pub fn Ladder.confirm(edit self, event: EventId) {
  claim succeeds == can_confirm(old @holds, event)
  claim if fails { identical(self, old self) }
  claim every id: HoldId { @holds.has(id) == (old @holds).has(id) }
  claim every id, hold in (old @holds) {
    identical(@holds[id], Hold { ..hold, status: @holds[id].status })
  }

  claim if succeeds {
    every id, hold in (old @holds) {
      (@holds[id].status is :confirmed) == (hold.event == event or hold.status is :confirmed)
    }
  }

  // A bumped hold stays so.
  claim every id, hold in (old @holds) {
    hold.status is not :bumped or @holds[id].status is :bumped
  }

  // Nobody is bumped who wasn't in the way.
  claim every id, hold in (old @holds) {
    if hold.status is :tentative and @holds[id].status is :bumped {
      any _, winner in (old @holds) {
        winner.event == event and hold.booking.overlaps(winner.booking)
      }
    }
  }

  // **Promotion keeps the order.**
  claim keeps_order(old @holds, @holds)

  // Nobody else who was first stops being first.
  claim every id, hold in (old @holds) {
    if hold.event != event and leads_everywhere(old @holds, id) { leads_everywhere(@holds, id) }
  }

  claim keeps_open(old @challenges, @challenges, @holds)

  if @refusal_to_confirm(event) is some(refusal) { fail refusal }

  // Two holds can't both lead in one lane, so the winners don't collide with each other.
  prove every id, hold in @holds {
    every other_id, other in @holds {
      if id != other_id and hold.event == event and other.event == event {
        not hold.booking.overlaps(other.booking)
      }
    }
  }

  mark_sold(edit @holds, event)
  close_finished(edit @challenges, @holds)
}

fn mark_sold(edit holds: Map<HoldId, Hold>, event: EventId) {
  claim every id: HoldId { holds.has(id) == (old holds).has(id) }
  claim every id, hold in (old holds) {
    is_in_the_way = any _, winner in (old holds) {
      winner.event == event and hold.occupies(winner.booking)
    }

    status: Status = if hold.event == event {
      :confirmed
    } else if is_in_the_way {
      :bumped
    } else {
      hold.status
    }

    identical(holds[id], Hold { ..hold, status })
  }

  winners = holds.filter((_, hold) => hold.event == event)
  for _, edit hold in holds {
    if hold.event == event {
      hold.status = :confirmed
    } else if winners.any((_, winner) => hold.occupies(winner.booking)) {
      hold.status = :bumped
    }
  }
}
