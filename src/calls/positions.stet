// A hold's position, and which positions differ between two ladders.
part of calls

// What a client needs to know about a hold. It has a deadline while it's on notice.
pub data Position {
  booking: Booking,
  standing: Standing,
  deadline: Day? = none,
  // A tick that's since been undone told them that it had left. The rest is where it was until
  // then.
  departure: HeardDeparture? = none,
}

pub spec fn is_at(ladder: Ladder, id: HoldId, place: Position) -> Bool {
  ladder.holds.get(id) is some(hold)
    and place.departure is none
    and hold.booking == place.booking
    and has_standing(ladder.holds, id, place.standing)
    and has_deadline(ladder, id, place.deadline)
}

pub fn position(ladder: Ladder, id: HoldId) -> Position {
  claim is_at(ladder, id, result)
  claim every place: Position { is_at(ladder, id, place) == (place == result) }

  Position {
    booking: ladder.holds[id].booking,
    standing: ladder.standing(id),
    deadline: ladder.deadline(id),
  }
}

spec fn has_changed(before: Ladder, after: Ladder, id: HoldId) -> Bool {
  before.holds.has(id)
    and after.holds.has(id)
    and any place: Position { is_at(before, id, place) != is_at(after, id, place) }
}

// Returns the holds that are on both ladders, in different positions.
pub fn changed_positions(before: Ladder, after: Ladder) -> List<HoldId> {
  claim result.all_distinct(id => id)
  claim every id: HoldId { result.has(id) == has_changed(before, after, id) }

  // A hold's position depends only on those that it overlaps, so most can be skipped.
  disturbed = bookings_missing_from(before, after) + bookings_missing_from(after, before)
  prove every id, hold in after.holds {
    if before.holds.has(id) and not disturbed.any(booking => booking.overlaps(hold.booking)) {
      not has_changed(before, after, id)
    }
  } by {
    prove hold.booking.overlaps(hold.booking)
    prove is_undisturbed(after, before, id)
    standing_is_local(after, before, id)
    deadline_is_local(after, before, id)
  }

  var changed = List<HoldId>()
  for id, hold in after.holds {
    invariant changed.all_distinct(each => each)
    invariant every each: HoldId {
      changed.has(each) == (not _rest.has(each) and has_changed(before, after, each))
    }

    is_near = before.holds.has(id) and disturbed.any(booking => booking.overlaps(hold.booking))
    if is_near and position(before, id) != position(after, id) { changed.push(id) }
  }

  changed
}

// Returns the booking of each of `source`'s holds that `ladder` lacks, or has in another form or
// with another challenge.
fn bookings_missing_from(ladder: Ladder, source: Ladder) -> List<Booking> {
  claim every id, hold in source.holds {
    result.has(hold.booking) or is_kept_on(ladder, source, id)
  }

  source.holds.filter_map((id, hold) => {
    is_kept = ladder.holds.get(id) is some(same)
      and same == hold
      and ladder.challenges.get(hold.event) == source.challenges.get(hold.event)
    if is_kept { none } else { hold.booking }
  })
}
