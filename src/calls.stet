// The clients to call. A hold is on the list for as long as it differs from what its client last
// heard, so the list is never out of date and nobody is on it twice for one hold. A hold that's
// released while its event is on the list, that lapses or whose tick is undone stays there until
// it's ticked off. Only clearing can change a standing without a call.
import json { Json }
import ./floor { Booking, Day, latest_day }
import ./ladder {
  EventId, HoldId, Ladder, Standing, blocks, deadline_is_local, has_deadline, has_standing,
  is_kept_on, is_undisturbed, standing_is_local,
}

part calls/deadlines
part calls/positions
part calls/undone_ticks

// A hold that has left the ladder, and whose client hasn't been told. If it lapsed, `missed` is its
// deadline.
pub data Release {
  id: HoldId,
  event: EventId,
  heard: Position,
  missed: Day? = none,
  is_cleared: Bool = false,
}

pub type Calls {
  pub readonly last_heard: Map<HoldId, Position>,
  pub readonly releases: List<Release> = [],
  pub readonly warnings: Map<HoldId, Warning> = Map(),
  // An undone tick may have been a real call or a slip, so this has both what it said and what its
  // client had heard before.
  pub readonly doubts: List<Told> = [],
}

pub Calls is Json

pub fn Calls.new() -> Calls { Calls { last_heard: Map() } }

// Where a hold's client thinks that it is. One who isn't on the list is taken to know the truth.
pub spec fn believes(calls: Calls, ladder: Ladder, id: HoldId, place: Position) -> Bool {
  if calls.last_heard.get(id) is some(heard) { place == heard } else { is_at(ladder, id, place) }
}

// What it means for an event to be on the list.
pub spec fn is_listed(calls: Calls, ladder: Ladder, event: EventId) -> Bool {
  (any id, _ in calls.last_heard { ladder.holds.get(id) is some(hold) and hold.event == event })
    or any release in calls.releases { release.event == event }
}

// One call covers all of an event's holds. Those that give a deadline come first, and then the
// soonest.
pub fn Calls.events(self, ladder: Ladder) -> List<EventId> {
  claim result.all_distinct(event => event)
  claim every event: EventId { result.has(event) == is_listed(self, ladder, event) }

  // This runs for every frame, so it looks up only the deadlines that there may be.
  challenged = ladder.challenged_floor()
  held = @last_heard.map((id, _) => {
    hold = ladder.holds[id]
    is_near = challenged.any(booking => booking.overlaps(hold.booking))
    (hold.event, urgency(if is_near { ladder.deadline(id) } else { none }, hold.booking))
  })

  released = @releases.map(release => (release.event, urgency(none, release.heard.booking)))
  Set.of((held + released).sorted_by(((_, order)) => order).map(((event, _)) => event)).keys()
}

// Sorts by deadline, with those that have none last, and then by date.
pub fn urgency(deadline: Day?, booking: Booking) -> (Int, Int) {
  (if deadline is some(day) { day } else { latest_day + 1 }, booking.dates.opens)
}

// Each entry of `last_heard` is for one of the ladder's holds, and is no longer true of it, is in
// doubt or gives a deadline that no tick has on record.
pub spec fn has_only_news(calls: Calls, ladder: Ladder) -> Bool {
  every id, heard in calls.last_heard {
    ladder.holds.has(id)
      and (is_in_doubt(calls, id)
        or not (is_at(ladder, id, heard) and is_on_record(calls, id, heard)))
  }
}

pub fn Calls.tick_off(edit self, id: HoldId) {
  claim every each: HoldId {
    @last_heard.get(each) == if each == id { none } else { (old @last_heard).get(each) }
  }

  claim every doubt: Told {
    @doubts.has(doubt) == ((old @doubts).has(doubt) and doubt.id != id)
  }

  @doubts.retain(doubt => doubt.id != id)
  @last_heard.retain((each, _) => each != id)
}

pub fn Calls.tick_off_releases(edit self, event: EventId) {
  claim every release: Release {
    @releases.has(release) == ((old @releases).has(release) and release.event != event)
  }

  @releases.retain(release => release.event != event)
}

// The kinds of change that have rules of their own for calls.
pub type Cause = lapse | clearing(cutoff: Day) | other

// The hold has lapsed, or gone while its event was on the list, and this is what its client last
// heard of it.
pub spec fn is_new_release(
  calls: Calls,
  before: Ladder,
  after: Ladder,
  cause: Cause,
  release: Release,
) -> Bool {
  before.holds.get(release.id) is some(hold)
    and hold.event == release.event
    and not after.holds.has(release.id)
    and (cause is :lapse or is_listed(calls, before, release.event))
    and (if cause is :lapse {
      has_deadline(before, release.id, release.missed)
    } else {
      release.missed is none
    })
    and release.is_cleared == (cause is :clearing(_))
    and believes(calls, before, release.id, release.heard)
}

fn Calls.new_releases(self, before: Ladder, after: Ladder, cause: Cause) -> List<Release> {
  claim every release: Release {
    result.has(release) == is_new_release(self, before, after, cause, release)
  }

  claim every id, hold in before.holds {
    if not after.holds.has(id) and (cause is :lapse or is_listed(self, before, hold.event)) {
      any release in result { release.id == id }
    }
  }

  listed = @events(before)
  gone = before.holds.keys().filter(
    id => not after.holds.has(id) and (cause is :lapse or listed.has(before.holds[id].event))
  )
  var releases = List<Release>()
  for at, id in gone {
    invariant every release: Release {
      releases.has(release)
        == (gone[..at].has(release.id) and is_new_release(self, before, after, cause, release))
    }

    invariant every done in gone[..at] {
      any release in releases { release.id == done }
    }

    heard = @last_heard.get(id) else position(before, id)
    missed = if cause is :lapse { before.deadline(id) } else { none }
    is_cleared = cause is :clearing(_)
    releases.push(Release { id, event: before.holds[id].event, heard, missed, is_cleared })
  }

  releases
}

// A hold that has just been placed isn't on notice.
pub spec fn spares_newcomers(before: Ladder, after: Ladder) -> Bool {
  opaque
  every id, _ in after.holds {
    every event: EventId { before.holds.has(id) or not blocks(after.holds, id, event) }
  }
}

// The one change of standing that isn't news: clearing made it, to a hold that's bumped or over and
// isn't on the list, and left its deadline alone.
pub spec fn is_housekeeping(
  calls: Calls,
  before: Ladder,
  after: Ladder,
  cause: Cause,
  id: HoldId,
) -> Bool {
  cause is :clearing(cutoff)
    and not calls.last_heard.has(id)
    and before.holds.get(id) is some(hold)
    and (hold.status is :bumped or hold.booking.dates.opens + hold.booking.dates.days <= cutoff)
    and any deadline: Day? {
      has_deadline(before, id, deadline) and has_deadline(after, id, deadline)
    }
}

fn Calls.needs_no_call(self, before: Ladder, after: Ladder, cause: Cause, id: HoldId) -> Bool {
  claim result == is_housekeeping(self, before, after, cause, id)
  claim if result and warns_everyone(self, before) {
    every place: Position { not is_at(after, id, place) or is_on_record(self, id, place) }
  }

  :clearing(cutoff) = cause else return false
  hold = before.holds[id]
  not @last_heard.has(id)
    and (hold.status is :bumped or hold.booking.dates.last_day() < cutoff)
    and position(before, id).deadline == after.deadline(id)
}

pub fn Calls.follow(edit self, before: Ladder, after: Ladder, cause: Cause = :other) {
  // **Nobody is left out.** No client is taken to know of the change, unless it's housekeeping.
  claim every id, _ in after.holds {
    every place: Position {
      if is_housekeeping(old self, before, after, cause, id) {
        not @last_heard.has(id)
      } else if before.holds.has(id) {
        believes(self, after, id, place) == believes(old self, before, id, place)
      }
    }
  }

  claim every release: Release {
    @releases.has(release)
      == ((old @releases).has(release) or is_new_release(old self, before, after, cause, release))
  }

  claim every id, hold in before.holds {
    if not after.holds.has(id) and (cause is :lapse or is_listed(old self, before, hold.event)) {
      any release in @releases {
        release.id == id
          and release.event == hold.event
          and (cause is not :lapse or has_deadline(before, id, release.missed))
      }
    }
  }

  // Nobody is called for nothing.
  claim if has_only_news(old self, before) { has_only_news(self, after) }
  claim every id, heard in @last_heard {
    is_new = is_at(before, id, heard) and not is_at(after, id, heard)
    after.holds.has(id) and (is_new or (old @last_heard).get(id) == heard)
  }

  claim every id: HoldId {
    @warnings.get(id) == if after.holds.has(id) { (old @warnings).get(id) } else { none }
  }

  claim every doubt: Told {
    @doubts.has(doubt) == ((old @doubts).has(doubt) and after.holds.has(doubt.id))
  }

  claim every doubt in @doubts {
    if (old @last_heard).has(doubt.id) { @last_heard.has(doubt.id) }
  }

  claim if warns_everyone(old self, before) and spares_newcomers(before, after) {
    warns_everyone(self, after)
  }

  changed =
    changed_positions(before, after).filter(id => not @needs_no_call(before, after, cause, id))
  @releases.append(@new_releases(before, after, cause))
  @warnings.retain((id, _) => after.holds.has(id))
  @doubts.retain(doubt => after.holds.has(doubt.id))
  @last_heard.retain((id, _) => after.holds.has(id))
  prove every id, _ in after.holds { is_in_doubt(self, id) == is_in_doubt(old self, id) }
  spec kept = @last_heard
  for at, id in changed {
    invariant every each: HoldId {
      changed[..at].has(each) or @last_heard.get(each) == kept.get(each)
    }

    invariant every each in changed[..at] {
      every place: Position {
        believes(self, after, each, place) == believes(old self, before, each, place)
      }
    }

    invariant every each in changed[..at] {
      if @last_heard.get(each) is some(place) {
        is_in_doubt(self, each)
          or not (is_at(after, each, place) and is_on_record(self, each, place))
      }
    }

    invariant every each in changed[..at] {
      every place: Position {
        if is_at(after, each, place) { @last_heard.has(each) or is_on_record(self, each, place) }
      }
    }

    heard = @last_heard.get(id) else position(before, id)

    // A deadline that no tick has on record doesn't count as told, so its call has to be made.
    needs_warning = heard.deadline is some(day) and not @has_warned(id, day)
    if heard == position(after, id)
        and not needs_warning
        and not @doubts.any(doubt => doubt.id == id) {
      @last_heard.retain((each, _) => each != id)
    } else {
      @last_heard[id] = heard
    }
  }
}
