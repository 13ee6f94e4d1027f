import ./ladder { Refusal }
import ./samples { book_of, booking, two_events }

test "an event leaves the book with its last hold" {
  book = two_events().after(:add_hold(EventId(1), booking("B", 5, 1)))
  expect book.holds_of(EventId(1)) == [HoldId(3), HoldId(1)]
  expect book.after(:release_hold(HoldId(1))).events.size == 2
  expect book.after(:release(EventId(1))).events.keys() == [EventId(2)]
  expect book.after(:release_hold(HoldId(2))).events.keys() == [EventId(1)]
}

test "a release puts the promoted client on the call list, until they're ticked off" {
  book = two_events().after(:release(EventId(1)))
  expect book.calls.believed.keys() == [HoldId(2)] and book.event_of(HoldId(2)).name == "Expo"
  expect book.after(:tick_off(EventId(2), 1)).calls.believed.is_empty()
}

test "the ladder's refusals come through" {
  expect two_events().after(:confirm(EventId(2))) fails Refusal.not_first(HoldId(2))
}

test "two halls can't have one name" {
  expect two_events()
    .after(:add_hall(Hall { name: "BALLROOM", rooms: 1 })) fails HallRefusal.name_taken
}

test "a hall that has holds can be renamed, but not divided again or removed" {
  book = two_events()
  renamed = book.after(:edit_hall(HallId(1), Hall { name: "Grand", rooms: 3 }))
  expect renamed.halls[HallId(1)].name == "Grand"
  expect book.after(:edit_hall(HallId(1), Hall {
    name: "Ballroom",
    rooms: each(2, 4),
  })) fails HallRefusal.in_use

  expect book.after(:remove_hall(HallId(1))) fails HallRefusal.in_use
  expect book_of([]).after(:remove_hall(HallId(1))).halls.is_empty()
}

test "a hall stays while a call still has to name it" {
  book = book_of([("Gala", booking("A", 10, 1))])
    .after(:add_hall(Hall { name: "Annex", rooms: 1 }))
    .after(:move(HoldId(1), booking("A", 10, 1, hall: 2)))
  expect book.after(:remove_hall(HallId(1))) fails :in_use
  expect book.after(:tick_off(EventId(1), 1)).after(:remove_hall(HallId(1))).halls.size == 1
}

test "an event is first only if all of its holds are" {
  book = two_events().after(:add_hold(EventId(1), booking("B", 11, 1)))
  expect book.ladder.standing(HoldId(1)) == :first and book.standing_of(EventId(1)) == :behind(2)
  expect book.after(:release_hold(HoldId(3))).standing_of(EventId(1)) == :first
}

test "one call covers all of an event's holds" {
  book = two_events().after(:add_hold(EventId(1), booking("B", 20, 1))).after(:confirm(EventId(1)))
  expect book.events_to_call() == [EventId(1), EventId(2)]
  expect book.after(:tick_off(EventId(1), 1)).calls.believed.keys() == [HoldId(2)]
}

test "an event isn't first while one of its holds is out of line" {
  bumped = two_events().after(:add_hold(EventId(2), booking("B", 5, 1))).after(:confirm(EventId(1)))
  expect bumped.ladder.standing(HoldId(3)) == :first and bumped.standing_of(EventId(2)) == :bumped
  expect bumped.after(:release(EventId(1))).standing_of(EventId(2)) == :reopened
}

test "those in an event's way are found for its later holds too" {
  book = two_events().after(:add_hold(EventId(2), booking("B", 5, 1)))
  expect book.events_in_the_way(EventId(2)) == [EventId(1)]
  expect book.after(:confirm(EventId(1))).events_in_the_way(EventId(2)) == [EventId(1)]
  expect book.events_in_the_way(EventId(1)).is_empty()
}

test "the soonest call comes first" {
  book = book_of([("Gala", booking("A", 12, 1)), ("Expo", booking("A", 10, 3))])
  expect book.after(:confirm(EventId(1))).events_to_call() == [EventId(2), EventId(1)]
}

// Chess and then Expo are ahead of Fair. Gala is ahead of Expo alone.
fn challenged() -> Book {
  book_of([
    ("Gala", booking("A", 10, 1)),
    ("Chess", booking("C", 10, 1)),
    ("Expo", booking("A-C", 10, 1)),
    ("Fair", booking("C", 10, 1)),
  ]).after(:challenge(EventId(4), 5))
}

fn deadlines(book: Book) -> List<Day?> {
  book.ladder.holds.keys().map(id => book.ladder.deadline(id))
}

test "a hold is on notice while it's ahead of a challenger, and has the earliest deadline" {
  expect deadlines(challenged()) == [none, 5, 5, none]
  expect deadlines(challenged().after(:challenge(EventId(3), 4))) == [4, 4, 5, none]
  expect deadlines(challenged().after(:challenge(EventId(3), 6))) == [6, 5, 5, none]
  expect deadlines(challenged().after(:trade_places(HoldId(4), HoldId(3)))) == [none, 5, none, none]
  expect deadlines(challenged().after(:add_hold(EventId(4), booking("A", 10, 1))))
    == [5, 5, 5, none, none]
}

test "only an event that's behind, with no bumped hold, can open a challenge" {
  expect challenged().after(:challenge(EventId(1), 5)) fails Refusal.nobody_to_challenge
  bumped = challenged().after(:confirm(EventId(1)))
  expect bumped.after(:challenge(EventId(3), 5)) fails Refusal.out_of_line(HoldId(3))
  expect bumped
    .after(:release(EventId(1)))
    .after(:challenge(EventId(3), 5)) fails Refusal.out_of_line(HoldId(3))
}

test "a challenge that's won stays open, and its deadline can be changed" {
  won = challenged().after(:move(HoldId(4), booking("C", 11, 1)))
  expect won.after(:challenge(EventId(4), 7)).ladder.challenges
    == Map.of_pairs([(EventId(4), Day(7))])
  expect won.after(:confirm(EventId(4))).ladder.challenges.is_empty()
}

test "a challenge ends when its event is bumped or has no tentative hold, or it's withdrawn" {
  change: Change = each(
    :confirm(EventId(2)),
    :release(EventId(4)),
    :release_hold(HoldId(4)),
    :withdraw(EventId(4)),
  )
  expect challenged().after(change).ladder.challenges.is_empty()

  spare = challenged().after(:add_hold(EventId(4), booking("C", 20, 1)))
  expect spare.after(:release_hold(HoldId(4))).ladder.challenges.size == 1
  expect spare.after(:confirm(EventId(2))).ladder.challenges.is_empty()
}

test "a deadline that's set, changed or lifted is news, unless it's put back before the call" {
  expect challenged().events_to_call() == [EventId(2), EventId(3)]
  expect challenged().after(:withdraw(EventId(4))).events_to_call().is_empty()

  told = challenged().after(:tick_off(EventId(2), 1)).after(:tick_off(EventId(3), 1))
  changed = told.after(each(:challenge(EventId(4), 6), :withdraw(EventId(4))))
  expect changed.events_to_call() == [EventId(2), EventId(3)]
  expect changed.after(:challenge(EventId(4), 5)).events_to_call().is_empty()
}

test "calls that give a deadline come first, from the earliest" {
  book = book_of([
    ("Gala", booking("A", 10, 1)),
    ("Expo", booking("A", 20, 1)),
    ("Fair", booking("A", 20, 1)),
    ("Chess", booking("A", 30, 1)),
    ("Jazz", booking("A", 30, 1)),
  ])
    .after(:confirm(EventId(1)))
    .after(:challenge(EventId(3), 6))
    .after(:challenge(EventId(5), 5))
  expect book.events_to_call() == [EventId(4), EventId(2), EventId(1)]
}

fn is_chess_told(book: Book) -> Bool { book.calls.told_in_time(book.ladder, HoldId(2)) }

fn Book.call_chess(self, today: Day) -> Book { @after(:tick_off(EventId(2), today)) }

test "a client is told in time by a call on or before the day of the deadline" {
  expect not is_chess_told(challenged())
  expect is_chess_told(challenged().call_chess(each(4, 5)))
  expect not is_chess_told(challenged().call_chess(6))
  expect not is_chess_told(challenged().after(:tick_off(EventId(3), 5)))
}

test "a late call that repeats the deadline leaves a client told in time" {
  moved = challenged().call_chess(5).after(:move(HoldId(2), booking("C", 10, 2)))
  expect moved.events_to_call().has(EventId(2)) and is_chess_told(moved.call_chess(6))
}

test "a client is told in time only of the present deadline, and until they hear otherwise" {
  changed = challenged().call_chess(5).after(each(:challenge(EventId(4), 9), :withdraw(EventId(4))))
  expect not is_chess_told(changed)
  expect is_chess_told(changed.after(:challenge(EventId(4), 5)))

  put_back = changed.call_chess(5).after(:challenge(EventId(4), 5))
  expect not is_chess_told(put_back) and not is_chess_told(put_back.call_chess(6))
}

test "from the day after the deadline, those who were told in time lapse, and are listed" {
  told = challenged().call_chess(5)
  expect told.after(:lapse(EventId(4), 5)) fails LapseRefusal.too_soon(5)

  lapsed = told.after(:lapse(EventId(4), 6))
  expect lapsed.ladder.holds.keys() == [HoldId(1), HoldId(3), HoldId(4)]
  expect lapsed.ladder.challenges == told.ladder.challenges
  expect lapsed.releases_of(EventId(2)).map(release => release.departure) == [:lapsed(5)]
  expect lapsed.after(:lapse(EventId(4), 6)) fails LapseRefusal.all_stay([:not_told])
  expect Book.decode(lapsed.encode()) == lapsed
}

test "a hold that's on notice only to another challenger doesn't lapse" {
  var book = challenged().after(:challenge(EventId(3), 4))
  for event in book.events_to_call() { book = book.after(:tick_off(event, 1)) }
  lapsed = book.after(:lapse(EventId(4), 6))
  expect lapsed.ladder.holds.keys() == [HoldId(1), HoldId(3), HoldId(4)]
  expect lapsed.after(:lapse(EventId(4), 6)) fails LapseRefusal.all_stay([:own_challenge])
}

test "an event is cleared from the day after its last hold ends" {
  expect two_events().after(:clear(10)) fails NothingToClear { cutoff: 10 }
  expect two_events().after(:clear(11)).events.keys() == [EventId(2)]

  emptied = two_events().after(:clear(12))
  expect emptied.events.is_empty() and emptied.halls == two_events().halls
  expect emptied.after(:clear(12)) fails NothingToClear { cutoff: 12 }
}

test "an event with a later hold keeps its earlier one too" {
  book = two_events().after(:add_hold(EventId(1), booking("B", 21, 1, setup_days: 1)))
  expect book.after(:clear(each(12, 20, 21))).ladder.holds.keys() == [HoldId(1), HoldId(3)]
}

test "clearing lists a client who stays if it promotes them, but not if they were bumped" {
  expect two_events().after(:clear(11)).events_to_call() == [EventId(2)]

  reopened = two_events()
    .after(:confirm(EventId(1)))
    .after(:tick_off(EventId(1), 1))
    .after(:tick_off(EventId(2), 1))
    .after(:clear(11))
  expect reopened.standing_of(EventId(2)) == :reopened and reopened.events_to_call().is_empty()
}

// Expo is behind Gala on day 10, and has a hold on day 30 too.
fn returning() -> Book {
  book_of([("Gala", booking("A", 10, 1)), ("Expo", booking("A", 10, 2))])
    .after(:add_hold(EventId(2), booking("A", 30, 1)))
}

test "a promotion by clearing is news up to the hold's last day" {
  expect returning().after(:clear(11)).events_to_call() == [EventId(2)]
  expect returning().after(:clear(12)).events_to_call().is_empty()
}

test "clearing lists a hold that's over, only if its deadline changes" {
  book = returning().after(:add_event(Event { name: "Fair" }, booking("A", 10, 1)))
  told = book
    .after(:challenge(EventId(3), 5))
    .after(:tick_off(EventId(1), 1))
    .after(:tick_off(EventId(2), 1))
  expect told.after(:clear(12)).events_to_call() == [EventId(2)]

  kept = told.after(:add_hold(EventId(3), booking("B", 30, 1))).after(:clear(12))
  expect kept.events_to_call().is_empty() and kept.calls.told_in_time(kept.ladder, HoldId(2))
}

test "clearing keeps a call that's owed about a hold that's over" {
  book = returning().after(:confirm(EventId(1))).after(:tick_off(EventId(1), 1))
  expect book.events_to_call() == [EventId(2)] and book.after(:clear(12)).calls == book.calls
}

test "clearing a challenger lists a client who stays, as it lifts their deadline" {
  book = book_of([("Expo", booking("A", 10, 2)), ("Gala", booking("A", 10, 1))])
    .after(:challenge(EventId(2), 5))
    .after(:tick_off(EventId(1), 1))
    .after(:clear(11))
  expect book.ladder.challenges.is_empty() and book.events_to_call() == [EventId(1)]
}

test "clearing drops no call that's owed, and passes over an event with no hold left" {
  book = challenged().after(:clear(11))
  expect book.ladder.holds.is_empty() and book.events.keys() == [EventId(2), EventId(3)]
  expect book.events_to_call() == [EventId(2), EventId(3)] and Book.decode(book.encode()) == book
  expect book.after(:clear(11)) fails NothingToClear { cutoff: 11 }
}
