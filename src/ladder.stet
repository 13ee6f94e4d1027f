// The holds, and who stands where in each lane.
//
// A hold takes a numbered ticket as it joins a lane, and the lower ticket is ahead. Ranks aren't
// stored, so when a hold leaves, those behind it move up without being touched.
import ./floor { Booking, Day, Lane, needs }

part ladder/standing
part ladder/locality
part ladder/promotion
part ladder/moving
part ladder/passing
part ladder/challenges
part ladder/saving

pub type HoldId = distinct Int
pub type EventId = distinct Int

// A hold is bumped when some of its floor is confirmed to another event. It's then in no lane,
// but it keeps its tickets, which give the order of the bumped holds among themselves.
pub type Status = tentative | confirmed | bumped

pub data Hold {
  event: EventId,
  booking: Booking,
  status: Status,
  // Its ticket in every lane that `lane_tickets` doesn't list.
  ticket: Int,
  lane_tickets: Map<Lane, Int> = Map(),
}

fn Hold.ticket_in(self, lane: Lane) -> Int { @lane_tickets.get(lane) else @ticket }

fn Hold.occupies(self, booking: Booking) -> Bool {
  @status is not :bumped and @booking.overlaps(booking)
}

pub spec fn stands_in(hold: Hold, lane: Lane) -> Bool {
  hold.status is not :bumped and needs(hold.booking, lane)
}

pub spec fn is_ahead(front: Hold, back: Hold, lane: Lane) -> Bool {
  stands_in(front, lane) and stands_in(back, lane) and front.ticket_in(lane) < back.ticket_in(lane)
}

// Like `is_ahead`, but a bumped hold counts as if it had stayed in its place.
pub spec fn comes_before(front: Hold, back: Hold, lane: Lane) -> Bool {
  needs(front.booking, lane)
    and needs(back.booking, lane)
    and front.ticket_in(lane) < back.ticket_in(lane)
}

// Two holds may share a lane only if both are tentative, and one of them is ahead.
spec fn can_coexist(one: Hold, other: Hold) -> Bool {
  every lane: Lane {
    if stands_in(one, lane) and stands_in(other, lane) {
      one.status is :tentative
        and other.status is :tentative
        and one.ticket_in(lane) != other.ticket_in(lane)
    }
  }
}

pub type Ladder {
  pub readonly holds: Map<HoldId, Hold>,
  next_number: Int,
  // The deadline of each event that has an open challenge.
  pub readonly challenges: Map<EventId, Day> = Map(),
}
  // **Sold once, and no ties.** A confirmed hold has its lanes to itself.
  claim every id, hold in @holds {
    every other_id, other in @holds { id == other_id or can_coexist(hold, other) }
  }
  // Ids and tickets come from one counter.
  claim every id, hold in @holds {
    Int(id) < @next_number and every lane: Lane { hold.ticket_in(lane) < @next_number }
  }
  claim every event, _ in @challenges { is_waiting(@holds, event) }

pub type Refusal =
  | sold(HoldId)          // This confirmed hold has some of the floor.
  | already_held(HoldId)  // So does this hold, which is the same event's.
  | not_first(HoldId)     // This hold of the event is behind someone, or bumped.
  | contested(HoldId)     // A confirmed hold can't move onto this hold's floor.
  | out_of_line(HoldId)   // An event can't challenge while this hold of its is bumped.
  | nothing_to_confirm
  | nobody_to_challenge

pub fn Ladder.new() -> Ladder { Ladder { holds: Map(), next_number: 1 } }

// The harm that must never happen, in the spec's own words.
pub proof fn confirmed_holds_never_share_floor(
  ladder: Ladder,
  one: HoldId,
  other: HoldId,
  lane: Lane,
) {
  require one != other, ladder.holds.has(one), ladder.holds.has(other)
  require ladder.holds[one].status is :confirmed, ladder.holds[other].status is :confirmed

  claim not (needs(ladder.holds[one].booking, lane) and needs(ladder.holds[other].booking, lane))
}

// Adds a tentative hold at the back of each lane that it needs.
pub fn Ladder.place(edit self, event: EventId, booking: Booking) -> HoldId {
  claim fails == any _, other in (old @holds) {
    other.occupies(booking) and (other.status is :confirmed or other.event == event)
  }

  claim if fails { identical(self, old self) }
  claim if succeeds {
    not (old @holds).has(result)
      and @holds.get(result) is some(hold)
      and hold.event == event
      and hold.booking == booking
      and hold.status is :tentative
  }

  claim if succeeds {
    every id: HoldId {
      id == result or identical(@holds.get(id), (old @holds).get(id))
    }
  }

  // **Nobody jumps the line.**
  claim if succeeds {
    every _, other in (old @holds) {
      every lane: Lane { not is_ahead(@holds[result], other, lane) }
    }
  }

  claim if succeeds {
    every challenger: EventId { not blocks(@holds, result, challenger) }
  }

  for other_id, other in @holds {
    if not other.occupies(booking) { continue }
    if other.event == event { fail Refusal.already_held(other_id) }
    if other.status is :confirmed { fail Refusal.sold(other_id) }
  }

  id = HoldId(@next_number)
  @holds[id] = Hold { event, booking, status: :tentative, ticket: @next_number }
  @next_number += 1
  id
}
