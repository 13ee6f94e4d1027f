// Reading a ladder back from a file.
part of ladder

// A file may have been damaged or edited, so a ladder is read into this and then checked.
pub data SavedLadder {
  holds: Map<HoldId, Hold>,
  next_number: Int,
  challenges: Map<EventId, Day> = Map(),
}

pub Ladder is StandIn {
  rejection = "has holds that tie for a rank, clash with a confirmed one or are misnumbered, or a challenge that can't be open"

  fn stand_in(self) -> SavedLadder {
    SavedLadder { holds: @holds, next_number: @next_number, challenges: @challenges }
  }

  fn from_stand_in(take saved: SavedLadder) -> Ladder? {
    SavedLadder { holds, next_number, challenges } = take saved
    is_numbered =
      holds.all((id, hold) => Int(id) < next_number and hold.has_tickets_below(next_number))
    are_open = challenges.all((event, _) => waits(holds, event))
    if not (is_numbered and are_open and can_all_coexist(holds)) { return none }
    Ladder { holds, next_number, challenges }
  }
}

// This runs whenever a colleague saves, so each hold is compared only with those that start during
// it.
fn can_all_coexist(holds: Map<HoldId, Hold>) -> Bool {
  claim result == every id, hold in holds {
    every other_id, other in holds { id == other_id or can_coexist(hold, other) }
  }

  ids = holds.keys().sorted_by(id => holds[id].booking.dates.first_day())
  for at, id in ids {
    invariant every done in 0..at {
      every later in done + 1..ids.size { can_coexist(holds[ids[done]], holds[ids[later]]) }
    }

    hold = holds[id]
    for next in at + 1..ids.size {
      invariant every later in at + 1..next { can_coexist(hold, holds[ids[later]]) }

      other = holds[ids[next]]
      if other.booking.dates.first_day() > hold.booking.dates.last_day() { break }
      if not hold.can_coexist_with(other) { return false }
    }
  }

  true
}

fn Hold.has_tickets_below(self, limit: Int) -> Bool {
  claim if result {
    every lane: Lane { @ticket_in(lane) < limit }
  }

  @ticket < limit and @lane_tickets.all((_, ticket) => ticket < limit)
}

fn Hold.can_coexist_with(self, other: Hold) -> Bool {
  claim result == can_coexist(self, other)

  if @status is :bumped or not other.occupies(@booking) { return true }
  @status is :tentative
    and other.status is :tentative
    and @booking.lanes_shared_with(other.booking)
      .all(lane => @ticket_in(lane) != other.ticket_in(lane))
}
