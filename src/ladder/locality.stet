// A hold's standing and deadline depend only on the holds that it overlaps, and on their events'
// challenges. The call list relies on this.
part of ladder

pub spec fn is_kept_on(ladder: Ladder, source: Ladder, id: HoldId) -> Bool {
  source.holds.get(id) is some(hold)
    and ladder.holds.get(id) is some(same)
    and same == hold
    and ladder.challenges.get(hold.event) == source.challenges.get(hold.event)
}

// Each of `source`'s holds that overlaps this booking is on `ladder` too, just as it is.
pub spec fn has_neighbors_from(ladder: Ladder, source: Ladder, booking: Booking) -> Bool {
  every id, hold in source.holds {
    if hold.booking.overlaps(booking) { is_kept_on(ladder, source, id) }
  }
}

pub spec fn is_undisturbed(one: Ladder, other: Ladder, id: HoldId) -> Bool {
  one.holds.has(id)
    and other.holds.has(id)
    and one.holds[id] == other.holds[id]
    and has_neighbors_from(one, other, one.holds[id].booking)
    and has_neighbors_from(other, one, one.holds[id].booking)
}

pub proof fn standing_is_local(one: Ladder, other: Ladder, id: HoldId) {
  require is_undisturbed(one, other, id)

  claim every standing: Standing {
    has_standing(one.holds, id, standing) == has_standing(other.holds, id, standing)
  }

  stands_no_better(one, other, id)
  stands_no_better(other, one, id)
}

pub proof fn deadline_is_local(one: Ladder, other: Ladder, id: HoldId) {
  require is_undisturbed(one, other, id)

  claim every deadline: Day? {
    has_deadline(one, id, deadline) == has_deadline(other, id, deadline)
  }

  blocks_the_same(one, other, id)
  blocks_the_same(other, one, id)
}

// Whichever challenge a hold blocks on `source`, it blocks on `ladder`.
proof fn blocks_the_same(ladder: Ladder, source: Ladder, id: HoldId) {
  require ladder.holds.has(id), source.holds.has(id), ladder.holds[id] == source.holds[id]
  require has_neighbors_from(ladder, source, source.holds[id].booking)

  claim every event: EventId {
    if blocks(source.holds, id, event) {
      blocks(ladder.holds, id, event)
        and ladder.challenges.get(event) == source.challenges.get(event)
    }
  }

  prove every other_id, other in source.holds {
    every lane: Lane {
      if is_ahead(source.holds[id], other, lane) {
        is_kept_on(ladder, source, other_id)
          and is_ahead(ladder.holds[id], ladder.holds[other_id], lane)
      }
    }
  }
}

// Whatever is in a hold's way on `source` is in its way on `ladder`.
proof fn stands_no_better(ladder: Ladder, source: Ladder, id: HoldId) {
  require ladder.holds.has(id), source.holds.has(id), ladder.holds[id] == source.holds[id]
  require has_neighbors_from(ladder, source, source.holds[id].booking)

  claim every lane: Lane {
    rank_in(source.holds, source.holds[id], lane) <= rank_in(ladder.holds, ladder.holds[id], lane)
  }

  claim if leads_everywhere(ladder.holds, id) { leads_everywhere(source.holds, id) }
  claim every buyer_id, buyer in source.holds {
    if has_bought(buyer, source.holds[id].booking) {
      ladder.holds.has(buyer_id) and has_bought(ladder.holds[buyer_id], ladder.holds[id].booking)
    }
  }

  prove every other_id, other in source.holds {
    every lane: Lane {
      if needs(other.booking, lane) and needs(source.holds[id].booking, lane) {
        ladder.holds.get(other_id) is some(same)
          and same.status == other.status
          and same.booking == other.booking
          and same.ticket_in(lane) == other.ticket_in(lane)
      }
    }
  }

  prove every lane: Lane {
    rank_in(source.holds, source.holds[id], lane) <= rank_in(ladder.holds, ladder.holds[id], lane)
  } by {
    pigeonhole(
      those_ahead(source.holds.keys(), source.holds, source.holds[id], lane),
      other => other,
      those_ahead(ladder.holds.keys(), ladder.holds, ladder.holds[id], lane),
    )
  }
}
