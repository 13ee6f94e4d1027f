// The clients to call. A hold is on the list for as long as it differs from what its client last
// heard, so the list is never out of date and nobody is on it twice for one hold.
import json { Json }
import ./floor { Booking }
import ./ladder { HoldId, Ladder, Standing }

// What a client needs to know about a hold.
pub data Position { booking: Booking, standing: Standing }

pub fn position(ladder: Ladder, id: HoldId) -> Position {
  Position { booking: ladder.holds[id].booking, standing: ladder.standing(id) }
}

pub type Calls { pub readonly last_heard: Map<HoldId, Position> }

pub Calls is Json

pub fn Calls.new() -> Calls { Calls { last_heard: Map() } }

pub fn Calls.tick_off(edit self, id: HoldId) { @last_heard.retain((each, _) => each != id) }

pub fn Calls.follow(edit self, before: Ladder, after: Ladder) {
  @last_heard.retain((id, _) => after.holds.has(id))
  for id in changed_positions(before, after) {
    heard = @last_heard.get(id) else position(before, id)
    if heard == position(after, id) { @tick_off(id) } else { @last_heard[id] = heard }
  }
}

// Returns the holds that are on both ladders, in different positions.
pub fn changed_positions(before: Ladder, after: Ladder) -> List<HoldId> {
  // A hold's standing depends only on those that it overlaps, so most can be skipped.
  disturbed = bookings_missing_from(before, after) + bookings_missing_from(after, before)
  after.holds.filter_map((id, hold) => {
    is_near = before.holds.has(id) and disturbed.any(booking => booking.overlaps(hold.booking))
    if is_near and position(before, id) != position(after, id) { id } else { none }
  })
}

// Returns the booking of each of `source`'s holds that `ladder` lacks, or has in another form.
fn bookings_missing_from(ladder: Ladder, source: Ladder) -> List<Booking> {
  source.holds.filter_map((id, hold) => {
    if ladder.holds.get(id) is some(same) and same == hold { none } else { hold.booking }
  })
}
