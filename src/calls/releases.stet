// The calls about holds that have left the ladder.
part of calls

// A hold that has left the ladder, and whose client hasn't been told. If it lapsed, `missed` is its
// deadline.
pub data Release {
  id: HoldId,
  event: EventId,
  heard: Position,
  missed: Day? = none,
  is_cleared: Bool = false,
}

// The hold has lapsed, or gone while its event was on the list, and this is what its client last
// heard of it.
pub spec fn is_new_release(
  calls: Calls,
  before: Ladder,
  after: Ladder,
  cause: Cause,
  release: Release,
) -> Bool {
  before.holds.get(release.id) is some(hold)
    and hold.event == release.event
    and not after.holds.has(release.id)
    and (cause is :lapse or is_listed(calls, before, release.event))
    and (if cause is :lapse {
      has_deadline(before, release.id, release.missed)
    } else {
      release.missed is none
    })
    and release.is_cleared == (cause is :clearing(_))
    and believes(calls, before, release.id, release.heard)
}

fn Calls.new_releases(self, before: Ladder, after: Ladder, cause: Cause) -> List<Release> {
  claim every release: Release {
    result.has(release) == is_new_release(self, before, after, cause, release)
  }

  claim every id, hold in before.holds {
    if not after.holds.has(id) and (cause is :lapse or is_listed(self, before, hold.event)) {
      any release in result { release.id == id }
    }
  }

  listed = @events(before)
  gone = before.holds.keys().filter(
    id => not after.holds.has(id) and (cause is :lapse or listed.has(before.holds[id].event))
  )
  var releases = List<Release>()
  for at, id in gone {
    invariant every release: Release {
      releases.has(release)
        == (gone[..at].has(release.id) and is_new_release(self, before, after, cause, release))
    }

    invariant every done in gone[..at] {
      any release in releases { release.id == done }
    }

    heard = @believed.get(id) else position(before, id)
    missed = if cause is :lapse { before.deadline(id) } else { none }
    is_cleared = cause is :clearing(_)
    releases.push(Release { id, event: before.holds[id].event, heard, missed, is_cleared })
  }

  releases
}
