import ./floor { HallId }
import ./samples { booking, ladder_of, lane }

fn Ladder.standings(self) -> List<Standing> { @holds.keys().sorted().map(id => @standing(id)) }

fn Ladder.numbers_in(self, room: Str, day: Int) -> List<Int> {
  @line(lane(room, day)).map(id => Int(id))
}

test "a ballroom can be held whole while others hold its thirds" {
  ladder = ladder_of([booking("A", 10, 1), booking("A-C", 10, 1), booking("C", 10, 1)])
  expect ladder.numbers_in("A", 10) == [1, 2] and ladder.numbers_in("C", 10) == [2, 3]
  expect ladder.standings() == [:first, :behind(2), :behind(2)]
}

test "everyone who is ahead is listed, though the rank is that of the worst lane" {
  ladder = ladder_of([booking("A", 10, 1), booking("B", 11, 1), booking("A-C", 10, 2)])
  expect ladder.ahead_of(HoldId(3)) == [HoldId(1), HoldId(2)]
  expect ladder.standing(HoldId(3)) == :behind(2)
}

test "a hold that's behind on just a setup day isn't first" {
  ladder = ladder_of([booking("A", 9, 1), booking("A", 10, 5, setup_days: 1)])
  expect ladder.standings() == [:first, :behind(2)]
}

test "the same room in another hall is another lane" {
  ladder = ladder_of([booking("A", 9, 1), booking("A", 9, 1, hall: 2)])
  expect ladder.standings() == [:first, :first]
  expect ladder.line(Lane { hall: HallId(2), room: 0, day: 9 }) == [HoldId(2)]
}

test "an event can't line up behind itself" {
  var ladder = ladder_of([booking("A-B", 10, 1)])
  expect ladder.place(EventId(1), booking("B-C", 10, 1)) fails Refusal.already_held(HoldId(1))
  expect ladder.place(EventId(1), booking("C", 10, 1)) == HoldId(2)
}

test "releasing an event promotes the rest in order" {
  var ladder = ladder_of([booking("A-C", 10, 1), booking("A", 10, 1), booking("A-B", 10, 1)])
  _ = ladder.place(EventId(1), booking("A", 20, 1))
  ladder.release(EventId(1))
  expect ladder.numbers_in("A", 10) == [2, 3] and ladder.numbers_in("A", 20).is_empty()
  expect ladder.standings() == [:first, :behind(2)]
}

test "releasing one hold leaves its event's others" {
  var ladder = ladder_of([booking("A", 10, 1)])
  _ = ladder.place(EventId(1), booking("A", 20, 1))
  ladder.release_hold(HoldId(1))
  expect ladder.holds.keys() == [HoldId(2)]
}

test "confirming a third bumps the whole ballroom, which promotes another third" {
  var ladder = ladder_of([booking("A", 10, 1), booking("A-C", 10, 1), booking("C", 10, 1)])
  ladder.confirm(EventId(1))
  expect ladder.standings() == [:confirmed, :bumped, :first]
  expect ladder.numbers_in("B", 10).is_empty()

  // The client who has been told that they're first stays first if the sale falls through.
  ladder.release(EventId(1))
  expect ladder.standings() == [:reopened, :first]
}

test "an event is confirmed only if all of its holds are first" {
  var ladder = ladder_of([booking("A", 10, 1), booking("B", 10, 1)])
  second = ladder.place(EventId(2), booking("A", 11, 1, setup_days: 1))
  expect ladder.confirm(EventId(2)) fails Refusal.not_first(second)
  expect ladder.standings() == [:first, :first, :behind(2)]

  ladder.confirm(EventId(1))
  expect ladder.confirm(EventId(2)) fails Refusal.not_first(second)
  expect ladder.confirm(EventId(1)) fails Refusal.nothing_to_confirm
}

test "floor that's sold can't be held, even for setup" {
  var ladder = ladder_of([booking("B", 10, 1)])
  ladder.confirm(EventId(1))
  expect ladder.place(EventId(2), booking("A-C", 11, 1, setup_days: 1)) fails Refusal.sold(
    HoldId(1)
  )
}

test "a hold that gains a setup day keeps its old places, and is last on the new day" {
  var ladder = ladder_of([booking("A", 10, 1), booking("A", 9, 2)])
  ladder.move(HoldId(1), booking("A", 10, 1, setup_days: 1))
  expect ladder.numbers_in("A", 9) == [2, 1] and ladder.numbers_in("A", 10) == [1, 2]
  expect ladder.standings() == [:behind(2), :behind(2)]
}

test "a hold that leaves a lane and comes back has lost its place" {
  var ladder = ladder_of([booking("A", 10, 1), booking("A", 10, 1)])
  ladder.move(HoldId(1), booking("B", 10, 1))
  ladder.move(HoldId(1), booking("A", 10, 1))
  expect ladder.numbers_in("A", 10) == [2, 1]
}

test "a bumped hold rejoins at the back, and only on floor that isn't sold" {
  var ladder = ladder_of([booking("A", 10, 1), booking("A-C", 10, 1), booking("C", 10, 1)])
  ladder.confirm(EventId(1))
  expect ladder.move(HoldId(2), booking("A-C", 10, 1)) fails Refusal.sold(HoldId(1))
  ladder.move(HoldId(2), booking("B-C", 10, 1))
  expect ladder.numbers_in("C", 10) == [3, 2]
}

test "a confirmed hold moves only onto floor that nobody holds" {
  var ladder = ladder_of([booking("A", 10, 1), booking("A", 8, 1)])
  ladder.confirm(EventId(1))
  expect ladder.move(HoldId(1), booking("A", 10, 1, setup_days: 2)) fails Refusal.contested(
    HoldId(2)
  )
  ladder.move(HoldId(1), booking("A", 10, 1, setup_days: 1))
  expect ladder.standings() == [:confirmed, :first]
}

test "two holds trade places wherever they meet, and nobody else's rank changes" {
  var ladder = ladder_of([booking("A-B", 10, 1), booking("B", 10, 1), booking("A-C", 10, 1)])
  ladder.trade_places(HoldId(3), HoldId(1))
  expect ladder.numbers_in("A", 10) == [3, 1] and ladder.numbers_in("B", 10) == [3, 2, 1]
}

test "a trade settles two holds that each lead somewhere" {
  var ladder = ladder_of([booking("A", 10, 1), booking("A", 9, 2)])
  ladder.move(HoldId(1), booking("A", 9, 2))
  ladder.trade_places(HoldId(1), HoldId(2))
  expect ladder.standings() == [:first, :behind(2)]
}

test "those who are owed an offer are listed in their order, for just the floor that's wanted" {
  var ladder = ladder_of([
    booking("A", 10, 1),
    booking("A", 10, 1),
    booking("A", 10, 1),
    booking("A-B", 10, 1),
  ])
  ladder.trade_places(HoldId(3), HoldId(2))
  ladder.confirm(EventId(1))
  ladder.release(EventId(1))
  expect ladder.owed_first(HoldId(4), booking("A-B", 10, 1)) == [HoldId(3), HoldId(2)]
  expect ladder.owed_first(HoldId(4), booking("B", 10, 1)).is_empty()
}
