// Which of the holds ahead of a challenger lapse, once its deadline has passed.
part of book

// Why a hold stays.
pub type Reprieve = own_challenge | not_told

pub type LapseRefusal =
  | no_challenge
  | nobody_ahead
  | too_soon(deadline: Day)
  | all_stay(List<Reprieve>)

pub fn Book.reprieve(self, id: HoldId) -> Reprieve? {
  if @ladder.challenges.has(@hold(id).event) { return :own_challenge }
  if @calls.told_in_time(@ladder, id) { none } else { :not_told }
}

pub spec fn lapses(book: Book, id: HoldId, challenger: EventId, today: Day) -> Bool {
  opaque
  book.ladder.challenges.get(challenger) is some(deadline)
    and deadline < today
    and book.ladder.holds.get(id) is some(hold)
    and blocks(book.ladder.holds, id, challenger)
    and is_told_in_time(book.calls, book.ladder, id)
    and not book.ladder.challenges.has(hold.event)
}

// Returns the holds that lapse, or fails with why none can.
fn Book.lapsing(self, challenger: EventId, today: Day) -> List<HoldId> {
  claim succeeds == any id: HoldId { lapses(self, id, challenger, today) }
  claim if succeeds {
    every id: HoldId { result.has(id) == lapses(self, id, challenger, today) }
  }

  deadline = @ladder.challenges.get(challenger) else fail LapseRefusal.no_challenge
  ahead = @ladder.blocking(challenger)
  if ahead.is_empty() { fail LapseRefusal.nobody_ahead }
  if today <= deadline { fail LapseRefusal.too_soon(deadline) }

  ids = ahead.filter(id => @reprieve(id) is none)
  if ids.is_empty() {
    fail LapseRefusal.all_stay(ahead.filter_map(id => @reprieve(id)))
  }

  ids
}

// The harm that must never happen: a client loses a hold that's in nobody's way, before the day
// that they were given, or without a word before or after.
pub proof fn no_hold_lapses_unfairly(before: Book, challenger: EventId, today: Day, id: HoldId) {
  require before.ladder.holds.has(id)

  claim if before.after(:lapse(challenger, today)) returns after {
    after.ladder.holds.has(id)
      or (blocks(before.ladder.holds, id, challenger)
        and before.ladder.holds[id].status is :tentative
        and before.calls.warnings.get(id) is some(warning)
        and warning.heard_on <= warning.deadline < today
        and any release in after.calls.releases {
          release.id == id
            and release.event == before.ladder.holds[id].event
            and release.departure == :lapsed(warning.deadline)
        })
  }

  if lapses(before, id, challenger, today) { lapses_only_when_due(before, id, challenger, today) }
}

proof fn lapses_only_when_due(book: Book, id: HoldId, challenger: EventId, today: Day) {
  require lapses(book, id, challenger, today)

  claim blocks(book.ladder.holds, id, challenger) and book.ladder.holds[id].status is :tentative
  claim book.calls.warnings.get(id) is some(warning)
    and warning.heard_on <= warning.deadline < today
    and every deadline: Day? {
      not has_deadline(book.ladder, id, deadline) or deadline == warning.deadline
    }
}
