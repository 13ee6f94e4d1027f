// Moving a hold to other rooms, days or ranks.
part of ladder

// Says why another hold keeps this one from moving to a booking, if it does.
fn Hold.obstacle(self, booking: Booking, other_id: HoldId, other: Hold) -> Refusal? {
  if not other.occupies(booking) { return none }
  if other.event == @event { return :already_held(other_id) }
  if other.status is :confirmed { return :sold(other_id) }
  if @status is :confirmed { :contested(other_id) } else { none }
}

// Returns this hold on another booking, with a new ticket for each lane that it wasn't in.
fn Hold.moved_to(self, booking: Booking, ticket: Int) -> Hold {
  claim result.event == @event and result.booking == booking
  claim result.status == if @status is :bumped { :tentative } else { @status }
  claim every lane: Lane {
    result.ticket_in(lane)
      == if stands_in(self, lane) and needs(booking, lane) { @ticket_in(lane) } else { ticket }
  }

  if @status is :bumped {
    return Hold { event: @event, booking, status: :tentative, ticket }
  }

  var lane_tickets = Map<Lane, Int>()
  kept = @booking.lanes_shared_with(booking)
  for at, lane in kept {
    invariant every each: Lane {
      lane_tickets.get(each) == if kept[..at].has(each) { some(@ticket_in(each)) } else { none }
    }

    lane_tickets[lane] = @ticket_in(lane)
  }

  Hold { event: @event, booking, status: @status, ticket, lane_tickets }
}

// Gives a hold other rooms or days. This is also how a bumped hold gets back in line.
pub fn Ladder.move(edit self, id: HoldId, booking: Booking) {
  require @holds.has(id)

  claim fails == any other_id, other in (old @holds) {
    other_id != id
      and other.occupies(booking)
      and (other.event == (old @holds)[id].event
        or other.status is :confirmed
        or (old @holds)[id].status is :confirmed)
  }

  claim if fails { identical(self, old self) }
  claim @holds.has(id) and @holds[id].event == (old @holds)[id].event
  claim if succeeds {
    @holds[id].booking == booking and @holds[id].status is not :bumped
  }

  claim (@holds[id].status is :confirmed) == ((old @holds)[id].status is :confirmed)
  claim every other: HoldId {
    other == id or identical(@holds.get(other), (old @holds).get(other))
  }

  // **Nobody jumps the line.** It keeps its place in a lane that it stays in, and is last in any
  // other.
  claim every other_id, other in (old @holds) {
    every lane: Lane {
      if other_id != id and stands_in(@holds[id], lane) {
        is_ahead(@holds[id], other, lane) == is_ahead((old @holds)[id], other, lane)
      }
    }
  }

  hold = @holds[id]
  for other_id, other in @holds {
    if other_id != id and hold.obstacle(booking, other_id, other) is some(refusal) { fail refusal }
  }

  @holds[id] = hold.moved_to(booking, @next_number)
  @next_number += 1
}

// Returns this hold with the other's tickets in these lanes.
fn Hold.with_tickets_of(self, other: Hold, lanes: [Lane]) -> Hold {
  claim result.event == @event and result.booking == @booking and result.status == @status
  claim every lane: Lane {
    result.ticket_in(lane) == if lanes.has(lane) { other.ticket_in(lane) } else { @ticket_in(lane) }
  }

  var lane_tickets = copy @lane_tickets
  for at, lane in lanes {
    invariant every each: Lane {
      lane_tickets.get(each)
        == if lanes[..at].has(each) { some(other.ticket_in(each)) } else { @lane_tickets.get(each) }
    }

    lane_tickets[lane] = other.ticket_in(lane)
  }

  Hold { ..self, lane_tickets }
}

// The two holds trade places in each lane where `falling` is ahead of `rising`.
pub fn Ladder.trade_places(edit self, rising: HoldId, falling: HoldId) {
  require @holds.has(rising), @holds.has(falling)

  claim every id: HoldId { @holds.has(id) == (old @holds).has(id) }
  claim every id, hold in (old @holds) {
    @holds[id].event == hold.event
      and @holds[id].booking == hold.booking
      and @holds[id].status == hold.status
  }

  claim every id, hold in (old @holds) {
    id == rising or id == falling or identical(@holds[id], hold)
  }

  claim every lane: Lane { not is_ahead(@holds[falling], @holds[rising], lane) }
  claim every lane: Lane {
    before = ((old @holds)[rising].ticket_in(lane), (old @holds)[falling].ticket_in(lane))
    after = (@holds[rising].ticket_in(lane), @holds[falling].ticket_in(lane))
    after
      == if is_ahead((old @holds)[falling], (old @holds)[rising], lane) {
        (before.1, before.0)
      } else {
        before
      }
  }

  back = @holds[rising]
  front = @holds[falling]
  lanes = front.lanes_ahead_of(back)
  @holds[rising] = back.with_tickets_of(front, lanes)
  @holds[falling] = front.with_tickets_of(back, lanes)
}
