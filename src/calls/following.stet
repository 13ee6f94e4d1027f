// Keeping the call list in step with the ladder.
part of calls

// The kinds of change that have rules of their own for calls. It's never stored: a hold that leaves
// gets a `Departure`.
pub type ChangeKind = lapse | clearing(cutoff: Day) | other

// Brings the list up to date after a change to the ladder. Every change to the book ends here, so
// none has to work out its own calls.
//
// A hold whose position has changed is listed, with what its client believed before. If it's back
// where they believe it is, it leaves the list, unless they're in doubt or have yet to be given its
// deadline. A hold that has gone leaves nothing behind but a release, if that needs a call.
pub fn Calls.follow(edit self, before: Ladder, after: Ladder, kind: ChangeKind = :other) {
  // **Nobody is left out.** No client is taken to know of the change, unless it's housekeeping.
  claim every id, _ in after.holds {
    every place: Position {
      if is_housekeeping(old self, before, after, kind, id) {
        not @believed.has(id)
      } else if before.holds.has(id) {
        believes(self, after, id, place) == believes(old self, before, id, place)
      }
    }
  }

  claim every release: Release {
    @releases.has(release)
      == ((old @releases).has(release) or is_new_release(old self, before, after, kind, release))
  }

  claim every id, hold in before.holds {
    if not after.holds.has(id) and (kind is :lapse or is_listed(old self, before, hold.event)) {
      any release in @releases {
        release.id == id
          and release.event == hold.event
          and (kind is not :lapse or has_lapsed(before, release))
      }
    }
  }

  // Nobody is called for nothing.
  claim if has_only_news(old self, before) { has_only_news(self, after) }
  claim every id, heard in @believed {
    is_new = is_at(before, id, heard) and not is_at(after, id, heard)
    after.holds.has(id) and (is_new or (old @believed).get(id) == heard)
  }

  claim every id: HoldId {
    @warnings.get(id) == if after.holds.has(id) { (old @warnings).get(id) } else { none }
  }

  claim every doubt: Told {
    @doubts.has(doubt) == ((old @doubts).has(doubt) and after.holds.has(doubt.id))
  }

  claim every doubt in @doubts {
    if (old @believed).has(doubt.id) { @believed.has(doubt.id) }
  }

  claim if warns_everyone(old self, before) and spares_newcomers(before, after) {
    warns_everyone(self, after)
  }

  changed =
    changed_positions(before, after).filter(id => not @needs_no_call(before, after, kind, id))
  @releases.append(@new_releases(before, after, kind))
  @warnings.retain((id, _) => after.holds.has(id))
  @doubts.retain(doubt => after.holds.has(doubt.id))
  @believed.retain((id, _) => after.holds.has(id))
  prove every id, _ in after.holds { is_in_doubt(self, id) == is_in_doubt(old self, id) }
  spec kept = @believed
  for at, id in changed {
    invariant every each: HoldId {
      changed[..at].has(each) or @believed.get(each) == kept.get(each)
    }

    invariant every each in changed[..at] {
      every place: Position {
        believes(self, after, each, place) == believes(old self, before, each, place)
      }
    }

    invariant every each in changed[..at] {
      if @believed.get(each) is some(place) {
        is_in_doubt(self, each)
          or not (is_at(after, each, place) and is_on_record(self, each, place))
      }
    }

    invariant every each in changed[..at] {
      every place: Position {
        if is_at(after, each, place) { @believed.has(each) or is_on_record(self, each, place) }
      }
    }

    heard = @believed.get(id) else position(before, id)

    // A deadline that no tick has on record doesn't count as told, so its call has to be made.
    needs_warning = heard.deadline is some(day) and not @has_warned(id, day)
    if heard == position(after, id)
        and not needs_warning
        and not @doubts.any(doubt => doubt.id == id) {
      @believed.retain((each, _) => each != id)
    } else {
      @believed[id] = heard
    }
  }
}

// A hold that has just been placed isn't on notice.
pub spec fn spares_newcomers(before: Ladder, after: Ladder) -> Bool {
  opaque
  every id, _ in after.holds {
    every event: EventId { before.holds.has(id) or not blocks(after.holds, id, event) }
  }
}

// The one change of standing that isn't news: clearing made it, to a hold that's bumped or over and
// isn't on the list, and left its deadline alone.
pub spec fn is_housekeeping(
  calls: Calls,
  before: Ladder,
  after: Ladder,
  kind: ChangeKind,
  id: HoldId,
) -> Bool {
  kind is :clearing(cutoff)
    and not calls.believed.has(id)
    and before.holds.get(id) is some(hold)
    and (hold.status is :bumped or hold.booking.dates.opens + hold.booking.dates.days <= cutoff)
    and any deadline: Day? {
      has_deadline(before, id, deadline) and has_deadline(after, id, deadline)
    }
}

fn Calls.needs_no_call(self, before: Ladder, after: Ladder, kind: ChangeKind, id: HoldId) -> Bool {
  claim result == is_housekeeping(self, before, after, kind, id)
  claim if result and warns_everyone(self, before) {
    every place: Position { not is_at(after, id, place) or is_on_record(self, id, place) }
  }

  :clearing(cutoff) = kind else return false
  hold = before.holds[id]
  not @believed.has(id)
    and (hold.status is :bumped or hold.booking.dates.last_day() < cutoff)
    and position(before, id).deadline == after.deadline(id)
}
