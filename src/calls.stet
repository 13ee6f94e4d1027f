// The clients to call. A hold is on the list for as long as it differs from what its client
// believes, so the list is never out of date and nobody is on it twice for one hold. A hold that's
// released while its event is on the list, that lapses or whose tick is undone stays there until
// it's ticked off. Only clearing can change a standing without a call.
import json { Json }
import ./floor { Booking, Day, latest_day }
import ./ladder {
  EventId, HoldId, Ladder, Standing, blocks, deadline_is_local, has_deadline, has_standing,
  is_kept_on, is_undisturbed, standing_is_local,
}

part calls/deadlines
part calls/following
part calls/positions
part calls/releases
part calls/saving
part calls/undone_ticks

pub type Calls {
  // The listed holds, each with where its client is taken to believe that it is. That's what they
  // last heard, unless a tick was undone, and then `Calls.recall` chooses.
  pub readonly believed: Map<HoldId, Position>,
  pub readonly releases: List<Release> = [],
  pub readonly warnings: Map<HoldId, Warning> = Map(),
  // An undone tick may have been a real call or a slip, so this has both what it said and what its
  // client had heard before.
  pub readonly doubts: List<Told> = [],
}

pub fn Calls.new() -> Calls { Calls { believed: Map() } }

// Where a hold's client thinks that it is. One who isn't on the list is taken to know the truth.
pub spec fn believes(calls: Calls, ladder: Ladder, id: HoldId, place: Position) -> Bool {
  if calls.believed.get(id) is some(heard) { place == heard } else { is_at(ladder, id, place) }
}

// What it means for an event to be on the list.
pub spec fn is_listed(calls: Calls, ladder: Ladder, event: EventId) -> Bool {
  (any id, _ in calls.believed { ladder.holds.get(id) is some(hold) and hold.event == event })
    or any release in calls.releases { release.event == event }
}

// One call covers all of an event's holds. Those that give a deadline come first, and then the
// soonest.
pub fn Calls.events(self, ladder: Ladder) -> List<EventId> {
  claim result.all_distinct(event => event)
  claim every event: EventId { result.has(event) == is_listed(self, ladder, event) }

  // This runs for every frame, so it looks up only the deadlines that there may be.
  challenged = ladder.challenged_floor()
  held = @believed.map((id, _) => {
    hold = ladder.holds[id]
    is_near = challenged.any(booking => booking.overlaps(hold.booking))
    (hold.event, urgency(if is_near { ladder.deadline(id) } else { none }, hold.booking))
  })

  released = @releases.map(release => (release.event, urgency(none, release.heard.booking)))
  Set.of((held + released).sorted_by(((_, order)) => order).map(((event, _)) => event)).keys()
}

// Sorts by deadline, with those that have none last, and then by date.
pub fn urgency(deadline: Day?, booking: Booking) -> (Int, Int) {
  (if deadline is some(day) { day } else { latest_day + 1 }, booking.dates.opens)
}

// Each entry of `believed` is for one of the ladder's holds, and is no longer true of it, is in
// doubt or gives a deadline that no tick has on record.
pub spec fn has_only_news(calls: Calls, ladder: Ladder) -> Bool {
  every id, heard in calls.believed {
    ladder.holds.has(id)
      and (is_in_doubt(calls, id)
        or not (is_at(ladder, id, heard) and is_on_record(calls, id, heard)))
  }
}

spec fn is_held_for(ladder: Ladder, id: HoldId, event: EventId) -> Bool {
  ladder.holds.get(id) is some(hold) and hold.event == event
}

// Takes an event off the list, and records the deadlines that its call gave.
pub fn Calls.tick_off(edit self, ladder: Ladder, event: EventId, today: Day) {
  claim every id: HoldId {
    @believed.get(id) == if is_held_for(ladder, id, event) { none } else { (old @believed).get(id) }
  }

  claim every release: Release {
    @releases.has(release) == ((old @releases).has(release) and release.event != event)
  }

  claim every doubt: Told {
    @doubts.has(doubt) == ((old @doubts).has(doubt) and not is_held_for(ladder, doubt.id, event))
  }

  claim every id: HoldId {
    if is_held_for(ladder, id, event) and (old @believed).has(id) {
      every deadline: Day? {
        if has_deadline(ladder, id, deadline) {
          is_noted((old @warnings).get(id), @warnings.get(id), deadline, today)
        }
      }
    } else {
      @warnings.get(id) == (old @warnings).get(id)
    }
  }

  claim if has_only_news(old self, ladder) { has_only_news(self, ladder) }
  claim if warns_everyone(old self, ladder) { warns_everyone(self, ladder) }

  own = Set.of(ladder.holds.filter_map((id, hold) => if hold.event == event { id } else { none }))

  // A call speaks only of the holds that are listed, so find those before they leave the list.
  spoken_of = @believed.keys().filter(id => own.has(id))
  @note_deadlines(ladder, spoken_of, today)
  @believed.retain((id, _) => not own.has(id))
  @doubts.retain(doubt => not own.has(doubt.id))
  @releases.retain(release => release.event != event)
}
