import ./ladder { EventId }
import ./samples { EventNumber, Operation, Wanted, booking, ladder_of, pick }

test "a confirmation lists the winner, the bumped and the promoted, and nobody else" {
  before = ladder_of([
    booking("A", 10, 1),
    booking("A-C", 10, 1),
    booking("C", 10, 1),
    booking("C", 11, 1),
  ])
  var after = copy before, calls = Calls.new()
  after.confirm(EventId(1))
  calls.follow(before, after)
  expect calls.believed.keys() == [HoldId(1), HoldId(2), HoldId(3)]
  expect calls.believed[HoldId(3)].standing == :behind(2)
}

test "a change that's put back before anyone is called needs no call" {
  before = ladder_of([booking("A", 10, 1), booking("A", 10, 1)])
  var after = copy before, calls = Calls.new()
  after.trade_places(HoldId(2), HoldId(1))
  calls.follow(before, after)
  expect calls.believed.size == 2
  calls.follow(after, before)
  expect calls.believed.is_empty()
}

fn attempt(edit ladder: Ladder, operation: Operation) {
  ids = ladder.holds.keys()
  match operation {
    :place(event, wanted) | :place_more(event, wanted) =>
      _ = ladder.place(EventId(event), wanted.booking())
    :move(choice, wanted) => ladder.move(pick(ids, choice) else return, wanted.booking())
    :trade(one, other) =>
      ladder.trade_places(pick(ids, one) else return, pick(ids, other) else return)
    :confirm(event) => ladder.confirm(EventId(event))
    :release(event) => ladder.release(EventId(event))
    :release_hold(choice) => ladder.release_hold(pick(ids, choice) else return)
  }
}

test "the list is exactly the clients who know something that's no longer so" (
  opening: [(EventNumber, Wanted); 8],
  operations: List<(Operation, u8?)>,
) {
  var ladder = Ladder.new(), calls = Calls.new(), known = Map<HoldId, (Booking, Standing)>()
  placements: List<(Operation, u8?)> =
    opening.map(((event, wanted)) => (Operation.place(event, wanted), none))
  for (operation, phoned) in placements + operations {
    before = copy ladder
    attempt(edit ladder, operation) catch _ {}
    calls.follow(before, ladder)

    truth = Map.of(ladder.holds.keys(), id => (id, (ladder.holds[id].booking, ladder.standing(id))))
    for id, fact in truth { _ = known.get_or_insert(id, fact) }
    if phoned is some(choice) and pick(calls.believed.keys(), choice) is some(id) {
      event = ladder.holds[id].event
      calls.tick_off(ladder, event, 0)
      for each, hold in ladder.holds {
        if hold.event == event { known[each] = truth[each] }
      }
    }

    expect Set.of(calls.believed.keys())
      == Set.of(truth.keys().filter(id => known[id] != truth[id]))
    expect calls.believed.all((id, heard) => (heard.booking, heard.standing) == known[id])
  }
}
