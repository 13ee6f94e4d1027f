// A tick that's undone may have been a real call or a slip, so its client is in doubt.
part of calls

// What a client heard, or may have heard, about a hold.
pub data Told { id: HoldId, place: Position }

pub spec fn is_in_doubt(calls: Calls, id: HoldId) -> Bool {
  any doubt in calls.doubts { doubt.id == id }
}

// Returns all that a listed hold's client may believe, ending with what they're taken to believe.
pub fn Calls.beliefs(self, id: HoldId) -> List<Position> {
  @doubts.filter(doubt => doubt.id == id).map(doubt => doubt.place) + [@believed[id]]
}

fn Position.repeats(self, warning: Warning) -> Bool {
  @deadline == warning.deadline and @departure is none
}

// No warning is added, and one stays exactly if its client hasn't since been told otherwise.
pub spec fn recalls_warnings(before: Calls, told: [Told], after: Calls) -> Bool {
  opaque
  every id: HoldId {
    stands = before.warnings.get(id) is some(warning) and every each in told {
      each.id != id or (each.place.deadline == warning.deadline and each.place.departure is none)
    }

    after.warnings.get(id) == if stands { before.warnings.get(id) } else { none }
  }
}

// Lists each client whose tick has been undone, if this ladder has their hold.
pub fn Calls.recall(edit self, ladder: Ladder, told: [Told]) {
  claim every each in told {
    if ladder.holds.has(each.id) { @doubts.has(each) }
  }

  claim every doubt in (old @doubts) { @doubts.has(doubt) }
  claim every id, _ in (old @believed) { @believed.has(id) }
  claim if has_only_news(old self, ladder) { has_only_news(self, ladder) }
  claim if told.is_empty() {
    identical(@believed, old @believed) and @doubts == old @doubts
  }

  claim recalls_warnings(old self, told, self)
  claim if warns_everyone(old self, ladder) { warns_everyone(self, ladder) }

  @warnings.retain((id, warning) => told.all(each => each.id != id or each.place.repeats(warning)))
  for at, each in told {
    invariant every done in told[..at] {
      if ladder.holds.has(done.id) { @believed.has(done.id) }
    }

    if not ladder.holds.has(each.id) { continue }
    now = position(ladder, each.id)
    heard = @believed.get(each.id) else now

    // `doubts` gets both beliefs, but `believed` has room for one, which a call corrects first and
    // a release quotes. That's what the tick said, unless it's still true and so needs no
    // correcting.
    @believed[each.id] = if each.place == now { heard } else { each.place }
    @doubts.push_unique(Told { id: each.id, place: heard })
    @doubts.push_unique(each)
  }
}
