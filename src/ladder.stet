// The holds, and who stands where in each lane.
//
// A hold takes a numbered ticket as it joins a lane, and the lower ticket is ahead. Ranks aren't
// stored, so when a hold leaves, those behind it move up without being touched.
import ./floor { Booking, Day, Lane, needs }

pub type HoldId = distinct Int
pub type EventId = distinct Int

// A hold is bumped when some of its floor is confirmed to another event. It's then in no lane.
pub type Status = tentative | confirmed | bumped

pub data Hold {
  event: EventId,
  booking: Booking,
  status: Status,
  // Its ticket in every lane that `lane_tickets` doesn't list.
  ticket: Int,
  lane_tickets: Map<Lane, Int> = Map(),
}

fn Hold.ticket_in(self, lane: Lane) -> Int { @lane_tickets.get(lane) else @ticket }

fn Hold.occupies(self, booking: Booking) -> Bool {
  @status is not :bumped and @booking.overlaps(booking)
}

pub spec fn stands_in(hold: Hold, lane: Lane) -> Bool {
  hold.status is not :bumped and needs(hold.booking, lane)
}

pub spec fn is_ahead(front: Hold, back: Hold, lane: Lane) -> Bool {
  stands_in(front, lane) and stands_in(back, lane) and front.ticket_in(lane) < back.ticket_in(lane)
}

// Two holds may share a lane only if both are tentative, and one of them is ahead.
spec fn can_coexist(one: Hold, other: Hold) -> Bool {
  every lane: Lane {
    if stands_in(one, lane) and stands_in(other, lane) {
      one.status is :tentative
        and other.status is :tentative
        and one.ticket_in(lane) != other.ticket_in(lane)
    }
  }
}

pub type Ladder { pub readonly holds: Map<HoldId, Hold>, next_number: Int }
  // **Sold once, and no ties.** A confirmed hold has its lanes to itself.
  claim every id, hold in @holds {
    every other_id, other in @holds { id == other_id or can_coexist(hold, other) }
  }
  // Ids and tickets come from one counter.
  claim every id, hold in @holds {
    Int(id) < @next_number and every lane: Lane { hold.ticket_in(lane) < @next_number }
  }

pub type Refusal =
  | sold(HoldId)          // This confirmed hold has some of the floor.
  | already_held(HoldId)  // So does this hold, which is the same event's.
  | not_first(HoldId)     // This hold of the event is behind someone, or bumped.
  | contested(HoldId)     // A confirmed hold can't move onto this hold's floor.
  | nothing_to_confirm

pub fn Ladder.new() -> Ladder { Ladder { holds: Map(), next_number: 1 } }

// The harm that must never happen, in the spec's own words.
pub proof fn confirmed_holds_never_share_floor(
  ladder: Ladder,
  one: HoldId,
  other: HoldId,
  lane: Lane,
) {
  require one != other, ladder.holds.has(one), ladder.holds.has(other)
  require ladder.holds[one].status is :confirmed, ladder.holds[other].status is :confirmed

  claim not (needs(ladder.holds[one].booking, lane) and needs(ladder.holds[other].booking, lane))
}

// Adds a tentative hold at the back of each lane that it needs.
pub fn Ladder.place(edit self, event: EventId, booking: Booking) -> HoldId {
  claim fails == any _, other in (old @holds) {
    other.occupies(booking) and (other.status is :confirmed or other.event == event)
  }

  claim if fails { identical(self, old self) }
  claim if succeeds {
    not (old @holds).has(result)
      and @holds.get(result) is some(hold)
      and hold.event == event
      and hold.booking == booking
      and hold.status is :tentative
  }

  claim if succeeds {
    every id: HoldId {
      id == result or identical(@holds.get(id), (old @holds).get(id))
    }
  }

  // **Nobody jumps the line.**
  claim if succeeds {
    every _, other in (old @holds) {
      every lane: Lane { not is_ahead(@holds[result], other, lane) }
    }
  }

  for other_id, other in @holds {
    if not other.occupies(booking) { continue }
    if other.event == event { fail Refusal.already_held(other_id) }
    if other.status is :confirmed { fail Refusal.sold(other_id) }
  }

  id = HoldId(@next_number)
  @holds[id] = Hold { event, booking, status: :tentative, ticket: @next_number }
  @next_number += 1
  id
}

// Returns the lanes in which this hold is ahead of the other.
pub fn Hold.lanes_ahead_of(self, other: Hold) -> List<Lane> {
  claim every lane: Lane { result.has(lane) == is_ahead(self, other, lane) }

  if @status is :bumped or other.status is :bumped { return [] }
  @booking.lanes_shared_with(other.booking).filter(lane => @ticket_in(lane) < other.ticket_in(lane))
}

fn Hold.is_ever_ahead_of(self, other: Hold) -> Bool {
  claim result == any lane: Lane { is_ahead(self, other, lane) }

  @booking.overlaps(other.booking) and not @lanes_ahead_of(other).is_empty()
}

// Returns every hold that's ahead of this one in any lane.
pub fn Ladder.ahead_of(self, id: HoldId) -> List<HoldId> {
  require @holds.has(id)

  claim every other: HoldId {
    result.has(other)
      == (@holds.has(other) and any lane: Lane { is_ahead(@holds[other], @holds[id], lane) })
  }

  hold = @holds[id]
  @holds.filter_map((other_id, other) => if other.is_ever_ahead_of(hold) { other_id } else { none })
}

// Returns the holds that stand in a lane, from the front.
pub fn Ladder.line(self, lane: Lane) -> List<HoldId> {
  var ids = @holds.filter_map((id, hold) => {
    if hold.status is not :bumped and hold.booking.covers(lane) { id } else { none }
  })

  ids.sort_by(id => @holds[id].ticket_in(lane))
  ids
}

pub fn Ladder.bumped_from(self, lane: Lane) -> List<HoldId> {
  @holds.filter_map((id, hold) => if hold.status is :bumped and hold.booking.covers(lane) {
    id
  } else {
    none
  })
}

// Returns just the holds that touch these days, which is all that a calendar needs to search.
pub fn Ladder.during(self, first: Day, last: Day) -> Ladder {
  holds = @holds.filter(
    (_, hold) => hold.booking.dates.first_day() <= last and first <= hold.booking.dates.last_day()
  )
  Ladder { holds, next_number: @next_number }
}

pub type Standing =
  | confirmed
  | first
  | behind(Int)  // It has this rank in its worst lane.
  | bumped
  | reopened  // It was bumped, but none of its floor is sold any more.

// What it means to be first: in every lane that it needs, it's ahead of everyone else who's there.
pub spec fn leads_everywhere(holds: Map<HoldId, Hold>, id: HoldId) -> Bool {
  holds.get(id) is some(hold) and hold.status is :tentative and every other_id, other in holds {
    every lane: Lane {
      if other_id != id and needs(hold.booking, lane) and stands_in(other, lane) {
        is_ahead(hold, other, lane)
      }
    }
  }
}

pub fn Ladder.standing(self, id: HoldId) -> Standing {
  require @holds.has(id)

  // **Really first.**
  claim (result is :first) == leads_everywhere(@holds, id)
  claim (result is :confirmed) == (@holds[id].status is :confirmed)

  match @holds[id].status {
    :confirmed => :confirmed
    :bumped => if @sales_on(@holds[id].booking).is_empty() { :reopened } else { :bumped }
    :tentative => {
      ahead = @ahead_of(id)
      if ahead.is_empty() { :first } else { :behind(@worst_rank(id, ahead)) }
    }
  }
}

// Returns the confirmed holds that have any of this floor.
pub fn Ladder.sales_on(self, booking: Booking) -> List<HoldId> {
  @holds.filter_map((id, hold) => if hold.status is :confirmed and hold.occupies(booking) {
    id
  } else {
    none
  })
}

fn Ladder.worst_rank(self, id: HoldId, ahead: [HoldId]) -> Int {
  var counts = Map<Lane, Int>()
  for other in ahead {
    for lane in @holds[other].lanes_ahead_of(@holds[id]) { counts.increment(lane) }
  }

  1 + (counts.values().max() else panic("a hold that is ahead is ahead in some lane"))
}

// No two holds that are in a lane before and after have changed places in it.
spec fn keeps_order(before: Map<HoldId, Hold>, after: Map<HoldId, Hold>) -> Bool {
  every id, hold in after {
    every other_id, other in after {
      every lane: Lane {
        if stands_in(hold, lane) and stands_in(other, lane) {
          before.has(id)
            and before.has(other_id)
            and is_ahead(hold, other, lane) == is_ahead(before[id], before[other_id], lane)
        }
      }
    }
  }
}

// Removes all of an event's holds.
pub fn Ladder.release(edit self, event: EventId) {
  claim every id: HoldId {
    if (old @holds).get(id) is some(hold) and hold.event != event {
      identical(@holds.get(id), some(hold))
    } else {
      not @holds.has(id)
    }
  }

  // **Promotion keeps the order.**
  claim keeps_order(old @holds, @holds)

  @holds.retain((_, hold) => hold.event != event)
}

// Removes one hold, and leaves its event's others.
pub fn Ladder.release_hold(edit self, id: HoldId) {
  claim not @holds.has(id)
  claim every other: HoldId {
    other == id or identical(@holds.get(other), (old @holds).get(other))
  }

  claim keeps_order(old @holds, @holds)

  @holds.retain((other, _) => other != id)
}

spec fn can_confirm(holds: Map<HoldId, Hold>, event: EventId) -> Bool {
  has_work = any _, hold in holds { hold.event == event and hold.status is not :confirmed }
  has_work and every id, hold in holds {
    hold.event != event or hold.status is :confirmed or leads_everywhere(holds, id)
  }
}

fn Ladder.refusal_to_confirm(self, event: EventId) -> Refusal? {
  claim (result is none) == can_confirm(@holds, event)

  for id, hold in @holds {
    if hold.event != event or hold.status is :confirmed { continue }
    if @standing(id) is not :first { return :not_first(id) }
  }

  has_work = @holds.any((_, hold) => hold.event == event and hold.status is not :confirmed)
  if has_work { none } else { :nothing_to_confirm }
}

// Confirms all of an event's holds or none of them, and bumps every hold that shares their floor.
pub fn Ladder.confirm(edit self, event: EventId) {
  claim succeeds == can_confirm(old @holds, event)
  claim if fails { identical(self, old self) }
  claim every id: HoldId { @holds.has(id) == (old @holds).has(id) }
  claim every id, hold in (old @holds) {
    identical(@holds[id], Hold { ..hold, status: @holds[id].status })
  }

  claim if succeeds {
    every id, hold in (old @holds) {
      (@holds[id].status is :confirmed) == (hold.event == event or hold.status is :confirmed)
    }
  }

  // Nobody is bumped who wasn't in the way.
  claim every id, hold in (old @holds) {
    if hold.status is :tentative and @holds[id].status is :bumped {
      any _, winner in (old @holds) {
        winner.event == event and hold.booking.overlaps(winner.booking)
      }
    }
  }

  // **Promotion keeps the order.**
  claim keeps_order(old @holds, @holds)

  if @refusal_to_confirm(event) is some(refusal) { fail refusal }

  // Two holds can't both lead in one lane, so the winners don't collide with each other.
  prove every id, hold in @holds {
    every other_id, other in @holds {
      if id != other_id and hold.event == event and other.event == event {
        not hold.booking.overlaps(other.booking)
      }
    }
  }

  mark_sold(edit @holds, event)
}

fn mark_sold(edit holds: Map<HoldId, Hold>, event: EventId) {
  claim every id: HoldId { holds.has(id) == (old holds).has(id) }
  claim every id, hold in (old holds) {
    is_in_the_way = any _, winner in (old holds) {
      winner.event == event and hold.occupies(winner.booking)
    }

    status: Status = if hold.event == event {
      :confirmed
    } else if is_in_the_way {
      :bumped
    } else {
      hold.status
    }

    identical(holds[id], Hold { ..hold, status })
  }

  winners = holds.filter((_, hold) => hold.event == event)
  for _, edit hold in holds {
    if hold.event == event {
      hold.status = :confirmed
    } else if winners.any((_, winner) => hold.occupies(winner.booking)) {
      hold.status = :bumped
    }
  }
}

// Says why another hold keeps this one from moving to a booking, if it does.
fn Hold.obstacle(self, booking: Booking, other_id: HoldId, other: Hold) -> Refusal? {
  if not other.occupies(booking) { return none }
  if other.event == @event { return :already_held(other_id) }
  if other.status is :confirmed { return :sold(other_id) }
  if @status is :confirmed { :contested(other_id) } else { none }
}

// Returns this hold on another booking, with a new ticket for each lane that it wasn't in.
fn Hold.moved_to(self, booking: Booking, ticket: Int) -> Hold {
  claim result.event == @event and result.booking == booking
  claim result.status == if @status is :bumped { :tentative } else { @status }
  claim every lane: Lane {
    result.ticket_in(lane)
      == if stands_in(self, lane) and needs(booking, lane) { @ticket_in(lane) } else { ticket }
  }

  if @status is :bumped {
    return Hold { event: @event, booking, status: :tentative, ticket }
  }

  var lane_tickets = Map<Lane, Int>()
  kept = @booking.lanes_shared_with(booking)
  for at, lane in kept {
    invariant every each: Lane {
      lane_tickets.get(each) == if kept[..at].has(each) { some(@ticket_in(each)) } else { none }
    }

    lane_tickets[lane] = @ticket_in(lane)
  }

  Hold { event: @event, booking, status: @status, ticket, lane_tickets }
}

// Gives a hold other rooms or days. This is also how a bumped hold gets back in line.
pub fn Ladder.move(edit self, id: HoldId, booking: Booking) {
  require @holds.has(id)

  claim fails == any other_id, other in (old @holds) {
    other_id != id
      and other.occupies(booking)
      and (other.event == (old @holds)[id].event
        or other.status is :confirmed
        or (old @holds)[id].status is :confirmed)
  }

  claim if fails { identical(self, old self) }
  claim @holds.has(id) and @holds[id].event == (old @holds)[id].event
  claim if succeeds {
    @holds[id].booking == booking and @holds[id].status is not :bumped
  }

  claim (@holds[id].status is :confirmed) == ((old @holds)[id].status is :confirmed)
  claim every other: HoldId {
    other == id or identical(@holds.get(other), (old @holds).get(other))
  }

  // **Nobody jumps the line.** It keeps its place in a lane that it stays in, and is last in any
  // other.
  claim every other_id, other in (old @holds) {
    every lane: Lane {
      if other_id != id and stands_in(@holds[id], lane) {
        is_ahead(@holds[id], other, lane) == is_ahead((old @holds)[id], other, lane)
      }
    }
  }

  hold = @holds[id]
  for other_id, other in @holds {
    if other_id != id and hold.obstacle(booking, other_id, other) is some(refusal) { fail refusal }
  }

  @holds[id] = hold.moved_to(booking, @next_number)
  @next_number += 1
}

// Returns this hold with the other's tickets in these lanes.
fn Hold.with_tickets_of(self, other: Hold, lanes: [Lane]) -> Hold {
  claim result.event == @event and result.booking == @booking and result.status == @status
  claim every lane: Lane {
    result.ticket_in(lane) == if lanes.has(lane) { other.ticket_in(lane) } else { @ticket_in(lane) }
  }

  var lane_tickets = copy @lane_tickets
  for at, lane in lanes {
    invariant every each: Lane {
      lane_tickets.get(each)
        == if lanes[..at].has(each) { some(other.ticket_in(each)) } else { @lane_tickets.get(each) }
    }

    lane_tickets[lane] = other.ticket_in(lane)
  }

  Hold { ..self, lane_tickets }
}

// The two holds trade places in each lane where `falling` is ahead of `rising`.
pub fn Ladder.trade_places(edit self, rising: HoldId, falling: HoldId) {
  require @holds.has(rising), @holds.has(falling)

  claim every id: HoldId { @holds.has(id) == (old @holds).has(id) }
  claim every id, hold in (old @holds) {
    @holds[id].event == hold.event
      and @holds[id].booking == hold.booking
      and @holds[id].status == hold.status
  }

  claim every id, hold in (old @holds) {
    id == rising or id == falling or identical(@holds[id], hold)
  }

  claim every lane: Lane { not is_ahead(@holds[falling], @holds[rising], lane) }
  claim every lane: Lane {
    before = ((old @holds)[rising].ticket_in(lane), (old @holds)[falling].ticket_in(lane))
    after = (@holds[rising].ticket_in(lane), @holds[falling].ticket_in(lane))
    after
      == if is_ahead((old @holds)[falling], (old @holds)[rising], lane) {
        (before.1, before.0)
      } else {
        before
      }
  }

  back = @holds[rising]
  front = @holds[falling]
  lanes = front.lanes_ahead_of(back)
  @holds[rising] = back.with_tickets_of(front, lanes)
  @holds[falling] = front.with_tickets_of(back, lanes)
}

// A file may have been damaged or edited, so a ladder is read into this and then checked.
pub data SavedLadder { holds: Map<HoldId, Hold>, next_number: Int }

pub Ladder is StandIn {
  rejection = "has holds that tie for a rank, clash with a confirmed one or are misnumbered"

  fn stand_in(self) -> SavedLadder { SavedLadder { holds: @holds, next_number: @next_number } }

  fn from_stand_in(take saved: SavedLadder) -> Ladder? {
    SavedLadder { holds, next_number } = take saved
    is_numbered =
      holds.all((id, hold) => Int(id) < next_number and hold.has_tickets_below(next_number))
    if is_numbered and can_all_coexist(holds) { Ladder { holds, next_number } } else { none }
  }
}

// This runs whenever a colleague saves, so each hold is compared only with those that start during
// it.
fn can_all_coexist(holds: Map<HoldId, Hold>) -> Bool {
  claim result == every id, hold in holds {
    every other_id, other in holds { id == other_id or can_coexist(hold, other) }
  }

  ids = holds.keys().sorted_by(id => holds[id].booking.dates.first_day())
  for at, id in ids {
    invariant every done in 0..at {
      every later in done + 1..ids.size { can_coexist(holds[ids[done]], holds[ids[later]]) }
    }

    hold = holds[id]
    for next in at + 1..ids.size {
      invariant every later in at + 1..next { can_coexist(hold, holds[ids[later]]) }

      other = holds[ids[next]]
      if other.booking.dates.first_day() > hold.booking.dates.last_day() { break }
      if not hold.can_coexist_with(other) { return false }
    }
  }

  true
}

fn Hold.has_tickets_below(self, limit: Int) -> Bool {
  claim if result {
    every lane: Lane { @ticket_in(lane) < limit }
  }

  @ticket < limit and @lane_tickets.all((_, ticket) => ticket < limit)
}

fn Hold.can_coexist_with(self, other: Hold) -> Bool {
  claim result == can_coexist(self, other)

  if @status is :bumped or not other.occupies(@booking) { return true }
  @status is :tentative
    and other.status is :tentative
    and @booking.lanes_shared_with(other.booking)
      .all(lane => @ticket_in(lane) != other.ticket_in(lane))
}
