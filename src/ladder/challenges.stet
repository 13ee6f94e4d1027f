// An event that's ready to sign can challenge, which puts the holds ahead of it on notice. Only the
// challenge is stored, so a hold is on notice for just as long as it's ahead.
part of ladder

// What an event needs for its challenge to stay open.
pub spec fn is_waiting(holds: Map<HoldId, Hold>, event: EventId) -> Bool {
  (any _, hold in holds { hold.event == event and hold.status is :tentative })
    and every _, hold in holds { hold.event != event or hold.status is not :bumped }
}

fn waits(holds: Map<HoldId, Hold>, event: EventId) -> Bool {
  claim result == is_waiting(holds, event)

  holds.any((_, hold) => hold.event == event and hold.status is :tentative)
    and holds.all((_, hold) => hold.event != event or hold.status is not :bumped)
}

// The challenges that stay are exactly those whose events are still waiting.
pub spec fn keeps_open(
  before: Map<EventId, Day>,
  after: Map<EventId, Day>,
  holds: Map<HoldId, Hold>,
) -> Bool {
  every event: EventId {
    after.get(event) == if is_waiting(holds, event) { before.get(event) } else { none }
  }
}

fn close_finished(edit challenges: Map<EventId, Day>, holds: Map<HoldId, Hold>) {
  claim keeps_open(old challenges, challenges, holds)

  challenges.retain((event, _) => waits(holds, event))
}

// The hold is ahead of one of the event's holds, in some lane.
pub spec fn blocks(holds: Map<HoldId, Hold>, id: HoldId, event: EventId) -> Bool {
  opaque
  holds.get(id) is some(hold) and any _, other in holds {
    other.event == event and any lane: Lane { is_ahead(hold, other, lane) }
  }
}

// Returns the holds that are ahead of any of an event's.
pub fn Ladder.blocking(self, event: EventId) -> List<HoldId> {
  claim every id: HoldId { result.has(id) == blocks(@holds, id, event) }

  own = @holds.filter_map((id, hold) => if hold.event == event { id } else { none })
  @ahead_of_any(own)
}

fn Ladder.ahead_of_any(self, ids: [HoldId]) -> List<HoldId> {
  proved require every id in ids { @holds.has(id) }

  claim every other: HoldId {
    result.has(other)
      == (@holds.has(other) and any id in ids {
        any lane: Lane { is_ahead(@holds[other], @holds[id], lane) }
      })
  }

  var found = Set<HoldId>()
  for at, id in ids {
    invariant every other: HoldId {
      found.has(other)
        == (@holds.has(other) and any done in ids[..at] {
          any lane: Lane { is_ahead(@holds[other], @holds[done], lane) }
        })
    }

    found.extend(@ahead_of(id))
  }

  found.keys()
}

// Returns the events whose challenges put this hold on notice.
pub fn Ladder.challengers_of(self, id: HoldId) -> List<EventId> {
  claim every event: EventId {
    result.has(event) == (@challenges.has(event) and blocks(@holds, id, event))
  }

  if @challenges.is_empty() { return [] }
  hold = @holds[id]
  events = @holds.filter_map((_, other) => {
    is_near = hold.booking.overlaps(other.booking)
    if is_near and @challenges.has(other.event) and hold.is_ever_ahead_of(other) {
      other.event
    } else {
      none
    }
  })

  Set.of(events).keys()
}

// A hold's deadline is the earliest of the challenges that it blocks, or none if it blocks none.
pub spec fn has_deadline(ladder: Ladder, id: HoldId, deadline: Day?) -> Bool {
  opaque
  is_no_later = every event, day in ladder.challenges {
    if blocks(ladder.holds, id, event) { deadline is some(due) and due <= day }
  }

  is_no_later
    and (deadline is none or any event, day in ladder.challenges {
      blocks(ladder.holds, id, event) and deadline == day
    })
}

// Returns none unless the hold is on notice.
pub fn Ladder.deadline(self, id: HoldId) -> Day? {
  claim every deadline: Day? { has_deadline(self, id, deadline) == (deadline == result) }

  @challengers_of(id).map(event => @challenges[event]).min()
}

// Returns the bookings of the challengers' holds. Only a hold that overlaps one can be on notice.
pub fn Ladder.challenged_floor(self) -> List<Booking> {
  if @challenges.is_empty() { return [] }
  @holds.filter_map((_, hold) => if @challenges.has(hold.event) { hold.booking } else { none })
}

pub spec fn can_challenge(ladder: Ladder, event: EventId) -> Bool {
  opaque
  ladder.challenges.has(event)
    or (is_waiting(ladder.holds, event) and any id: HoldId { blocks(ladder.holds, id, event) })
}

// Opens a challenge, or changes the deadline of the one that's open.
pub fn Ladder.challenge(edit self, event: EventId, deadline: Day) {
  claim succeeds == can_challenge(old self, event)
  claim identical(@holds, old @holds)
  claim every each: EventId {
    @challenges.get(each)
      == if succeeds and each == event { some(deadline) } else { (old @challenges).get(each) }
  }

  if not @challenges.has(event) {
    for id, hold in @holds {
      if hold.event == event and hold.status is :bumped { fail Refusal.out_of_line(id) }
    }

    if @blocking(event).is_empty() { fail Refusal.nobody_to_challenge }
  }

  @challenges[event] = deadline
}

pub fn Ladder.withdraw(edit self, event: EventId) {
  claim identical(@holds, old @holds)
  claim every each: EventId {
    @challenges.get(each) == if each == event { none } else { (old @challenges).get(each) }
  }

  @challenges.retain((each, _) => each != event)
}
