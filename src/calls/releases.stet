// The calls about holds that have left the ladder.
part of calls

// Why a hold left the ladder.
pub type Departure = released | lapsed(deadline: Day) | cleared

// Once a client has heard of a lapse, the book remembers it just as a release.
pub type HeardDeparture = Departure where it is not :lapsed(_)

// A hold that has left the ladder, and whose client hasn't been told.
pub data Release { id: HoldId, event: EventId, heard: Position, departure: Departure }

// Returns what the call about it tells its client.
pub fn Release.news(self) -> Told {
  departure: HeardDeparture = match @departure {
    :released | :lapsed(_) => :released
    :cleared => :cleared
  }

  Told { id: @id, place: Position { ..@heard, departure } }
}

// It lapsed, by the deadline that it had on this ladder.
pub spec fn has_lapsed(ladder: Ladder, release: Release) -> Bool {
  release.departure is :lapsed(deadline) and has_deadline(ladder, release.id, deadline)
}

// The hold has lapsed, or gone while its event was on the list, and this is what its client last
// heard of it.
pub spec fn is_new_release(
  calls: Calls,
  before: Ladder,
  after: Ladder,
  kind: ChangeKind,
  release: Release,
) -> Bool {
  before.holds.get(release.id) is some(hold)
    and hold.event == release.event
    and not after.holds.has(release.id)
    and (kind is :lapse or is_listed(calls, before, release.event))
    and (match kind {
      :lapse => has_lapsed(before, release)
      :clearing(_) => release.departure is :cleared
      :other => release.departure is :released
    })
    and believes(calls, before, release.id, release.heard)
}

fn Calls.new_releases(self, before: Ladder, after: Ladder, kind: ChangeKind) -> List<Release> {
  claim every release: Release {
    result.has(release) == is_new_release(self, before, after, kind, release)
  }

  claim every id, hold in before.holds {
    if not after.holds.has(id) and (kind is :lapse or is_listed(self, before, hold.event)) {
      any release in result { release.id == id }
    }
  }

  listed = @events(before)
  gone = before.holds.keys().filter(
    id => not after.holds.has(id) and (kind is :lapse or listed.has(before.holds[id].event))
  )
  var releases = List<Release>()
  for at, id in gone {
    invariant every release: Release {
      releases.has(release)
        == (gone[..at].has(release.id) and is_new_release(self, before, after, kind, release))
    }

    invariant every done in gone[..at] {
      any release in releases { release.id == done }
    }

    heard = @believed.get(id) else position(before, id)
    departure: Departure = match kind {
      :lapse => :lapsed(before.deadline(id) else panic("only a hold that's on notice can lapse"))
      :clearing(_) => :cleared
      :other => :released
    }

    releases.push(Release { id, event: before.holds[id].event, heard, departure })
  }

  releases
}
