// Which events are over, and can be cleared out of the book.
part of book

pub data NothingToClear { cutoff: Day }

// None of the event's holds runs as far as the cutoff.
pub spec fn is_over(book: Book, event: EventId, cutoff: Day) -> Bool {
  opaque
  every _, hold in book.ladder.holds {
    hold.event != event or hold.booking.dates.opens + hold.booking.dates.days <= cutoff
  }
}

pub spec fn would_be_cleared(book: Book, id: HoldId, cutoff: Day) -> Bool {
  book.ladder.holds.get(id) is some(hold) and is_over(book, hold.event, cutoff)
}

// Returns all the holds of each event whose holds all ended before the cutoff.
fn Book.holds_to_clear(self, cutoff: Day) -> List<HoldId> {
  claim every id: HoldId { result.has(id) == would_be_cleared(self, id, cutoff) }

  staying = Set.of(@ladder.holds.filter_map((_, hold) => {
    if hold.booking.dates.last_day() >= cutoff { hold.event } else { none }
  }))

  @ladder.holds.filter_map((id, hold) => if staying.has(hold.event) { none } else { id })
}

// Returns the events whose holds all ended before the cutoff, from the earliest hold.
pub fn Book.events_to_clear(self, cutoff: Day) -> List<EventId> {
  claim result.all_distinct(event => event)
  claim every event: EventId {
    result.has(event)
      == (is_over(self, event, cutoff) and any id: HoldId { is_for(self, id, event) })
  }

  @events_of(@holds_to_clear(cutoff))
}

// The harm that must never happen: a client who still needs some floor loses a hold, a place in
// line or their phone number.
pub proof fn no_coming_event_is_cleared(before: Book, cutoff: Day, coming: HoldId, lane: Lane) {
  require is_consistent(before), before.ladder.holds.has(coming)
  require needs(before.ladder.holds[coming].booking, lane), lane.day >= cutoff

  claim if before.after(:clear(cutoff)) returns after {
    every id, was in before.ladder.holds {
      if was.event == before.ladder.holds[coming].event {
        identical(after.ladder.holds.get(id), some(was))
          and after.events.get(was.event) == before.events.get(was.event)
      }
    }
  }
}

// Unless a call was already owed, nothing is left of a cleared event, and its client gets no call.
pub proof fn a_cleared_event_is_gone(before: Book, cutoff: Day, event: EventId) {
  require is_consistent(before), is_over(before, event, cutoff)
  require not is_listed(before.calls, before.ladder, event)

  claim if before.after(:clear(cutoff)) returns after {
    (every _, hold in after.ladder.holds { hold.event != event })
      and not is_listed(after.calls, after.ladder, event)
      and not after.ladder.challenges.has(event)
      and not after.events.has(event)
  }

  if before.after(:clear(cutoff)) returns after {
    prove every id, hold in after.ladder.holds {
      is_for(before, id, hold.event) and not would_be_cleared(before, id, cutoff)
    }

    prove every release in after.calls.releases {
      is_listed(before.calls, before.ladder, release.event)
    }
  }
}

// Nobody is called to be offered days that are past, or floor that a cleared event has used. Such a
// hold is news exactly if its deadline changes.
pub proof fn clearing_offers_nothing_past(before: Book, cutoff: Day, id: HoldId, was: Position) {
  require is_consistent(before), is_at(before.ladder, id, was), not before.calls.believed.has(id)
  require before.ladder.holds[id].status is :bumped or was.booking.dates.last_day() < cutoff

  claim if before.after(:clear(cutoff)) returns after {
    after.calls.believed.has(id)
      == (after.ladder.holds.has(id) and not has_deadline(after.ladder, id, was.deadline))
  }

  prove every deadline: Day? {
    if has_deadline(before.ladder, id, deadline) { deadline == was.deadline }
  }

  if before.after(:clear(cutoff)) returns after {
    prove if after.ladder.holds.has(id) and not after.calls.believed.has(id) {
      is_housekeeping(before.calls, before.ladder, after.ladder, :clearing(cutoff), id)
        or is_at(after.ladder, id, was)
    }

    prove if after.ladder.holds.has(id) and has_deadline(after.ladder, id, was.deadline) {
      is_housekeeping(before.calls, before.ladder, after.ladder, :clearing(cutoff), id)
    }
  }
}
