// The rules that every change to the book keeps. `Book.after` claims them, so a kind of change
// that's added later has to keep them too.
part of book

spec fn is_named(book: Book, event: EventId) -> Bool {
  (any _, hold in book.ladder.holds { hold.event == event })
    or any release in book.calls.releases { release.event == event }
}

// What a book has to be for its file to open.
spec fn is_consistent(book: Book) -> Bool {
  (every event: EventId { book.events.has(event) == is_named(book, event) })
    and (every _, hold in book.ladder.holds { book.has_room_for(hold.booking.space) })
    and (every release in book.calls.releases { book.has_room_for(release.heard.booking.space) })
    and (every doubt in book.calls.doubts {
      book.calls.believed.has(doubt.id) and book.has_room_for(doubt.place.booking.space)
    })
    and (every id, _ in book.calls.warnings { book.ladder.holds.has(id) })
    and every id, heard in book.calls.believed {
      book.ladder.holds.has(id) and book.has_room_for(heard.booking.space)
    }
}

// The change names only rooms and events that the book has.
spec fn suits(change: Change, book: Book) -> Bool {
  match change {
    :add_event(_, booking) | :move(_, booking) => book.has_room_for(booking.space)
    :add_hold(event, booking) => book.events.has(event) and book.has_room_for(booking.space)
    else => true
  }
}

// **Nobody jumps the line.** Whoever is ahead of a hold that has stayed in a lane was ahead of it
// before.
spec fn nobody_passes(before: Ladder, after: Ladder) -> Bool {
  every id, hold in after.holds {
    every front_id, front in after.holds {
      every lane: Lane {
        if is_ahead(front, hold, lane)
            and before.holds.get(id) is some(was)
            and stands_in(was, lane) {
          before.holds.has(front_id) and is_ahead(before.holds[front_id], was, lane)
        }
      }
    }
  }
}

// **Bumped holds keep their order,** as they're bumped and for as long as they stay so.
spec fn keeps_bumped_order(before: Ladder, after: Ladder) -> Bool {
  every id, hold in after.holds {
    every other_id, other in after.holds {
      every lane: Lane {
        if hold.status is :bumped and other.status is :bumped {
          before.holds.has(id)
            and before.holds.has(other_id)
            and comes_before(hold, other, lane)
              == comes_before(before.holds[id], before.holds[other_id], lane)
        }
      }
    }
  }
}

// A hold leaves, moves or is confirmed exactly when the change asks for that.
spec fn does_as_asked(before: Book, after: Ladder, change: Change) -> Bool {
  every id, was in before.ladder.holds {
    is_released = (change is :release(event) and event == was.event)
      or (change is :release_hold(released) and released == id)
      or (change is :lapse(challenger, today) and lapses(before, id, challenger, today))
      or (change is :clear(cutoff) and would_be_cleared(before, id, cutoff))
    is_confirmed = was.status is :confirmed or (change is :confirm(event) and event == was.event)
    booking = if change is :move(moved, wanted) and moved == id { wanted } else { was.booking }
    if after.holds.get(id) is some(hold) {
      not is_released
        and hold.event == was.event
        and hold.booking == booking
        and (hold.status is :confirmed) == is_confirmed
    } else {
      is_released
    }
  }
}

// A hold appears only when it's placed, and then it's tentative.
spec fn adds_only_as_asked(before: Ladder, after: Ladder, change: Change) -> Bool {
  every id, hold in after.holds {
    is_asked_for = match change {
      :add_event(_, booking) => hold.booking == booking
      :add_hold(event, booking) => hold.booking == booking and hold.event == event
      else => false
    }

    before.holds.has(id) or (is_asked_for and hold.status is :tentative)
  }
}

// A hold leaves the line only for a sale of its floor, and returns only when it's moved.
spec fn bumps_only_as_asked(before: Ladder, after: Ladder, change: Change) -> Bool {
  every id, was in before.holds {
    if after.holds.get(id) is some(hold) {
      if was.status is :bumped {
        (hold.status is not :bumped) == (change is :move(moved, _) and moved == id)
      } else {
        hold.status is not :bumped
          or (change is :confirm(event) and any _, winner in before.holds {
            winner.event == event and was.booking.overlaps(winner.booking)
          })
      }
    }
  }
}

// The rising hold is now behind the falling one nowhere, and no other hold has been touched.
spec fn has_traded(before: Ladder, after: Ladder, rising: HoldId, falling: HoldId) -> Bool {
  after.holds.get(rising) is some(risen)
    and after.holds.get(falling) is some(fallen)
    and (every lane: Lane { not is_ahead(fallen, risen, lane) })
    and every id, was in before.holds {
      id == rising or id == falling or identical(after.holds.get(id), some(was))
    }
}

// A challenge is opened, changed or withdrawn only when that's asked for. Otherwise it stays for
// just as long as its event is waiting.
spec fn keeps_challenges(before: Ladder, after: Ladder, change: Change) -> Bool {
  opaque
  every event: EventId {
    after.challenges.get(event) == match change {
      :challenge(challenger, deadline) if challenger == event => some(deadline)
      :withdraw(challenger) if challenger == event => none
      else => if is_waiting(after.holds, event) { before.challenges.get(event) } else { none }
    }
  }
}

// An event's name, client and phone number change only when it's edited.
spec fn keeps_clients(before: Book, after: Book, change: Change) -> Bool {
  every id, was in before.events {
    if after.events.get(id) is some(event) {
      event == if change is :edit_event(edited, wanted) and edited == id { wanted } else { was }
    }
  }
}

// A new event has a hold of its own.
spec fn has_placed(before: Book, after: Book, event: Event, booking: Booking) -> Bool {
  any _, hold in after.ladder.holds {
    hold.booking == booking
      and not before.events.has(hold.event)
      and after.events.get(hold.event) == event
  }
}

// **Nobody is left off the call list.** What a client is taken to know changes only when they're
// ticked off, or by housekeeping.
spec fn keeps_calls(before: Book, after: Book, change: Change) -> Bool {
  every id, hold in after.ladder.holds {
    if (change is :tick_off(event, _) and event == hold.event)
        or is_housekeeping(before.calls, before.ladder, after.ladder, kind_of(change), id) {
      not after.calls.believed.has(id)
    } else {
      not before.ladder.holds.has(id) or every place: Position {
        believes(after.calls, after.ladder, id, place)
          == believes(before.calls, before.ladder, id, place)
      }
    }
  }
}

// A doubt arises only by undo, and lasts until its event is ticked off or its hold has gone.
spec fn keeps_doubts(before: Book, after: Book, change: Change) -> Bool {
  opaque
  every doubt: Told {
    is_ticked_off = change is :tick_off(event, _) and is_for(before, doubt.id, event)
    after.calls.doubts.has(doubt)
      == (before.calls.doubts.has(doubt) and after.ladder.holds.has(doubt.id) and not is_ticked_off)
  }
}

// The deadline that a client is on record as having heard changes only when a call about that hold
// is ticked off.
spec fn keeps_warnings(before: Book, after: Book, change: Change) -> Bool {
  opaque
  every id, hold in after.ladder.holds {
    (was, now) = (before.calls.warnings.get(id), after.calls.warnings.get(id))
    if change is :tick_off(event, today) and event == hold.event and before.calls.believed.has(id) {
      every deadline: Day? {
        if has_deadline(before.ladder, id, deadline) { is_noted(was, now, deadline, today) }
      }
    } else {
      now == was
    }
  }
}

// A release is on the list exactly if it's a lapse or its event was listed when it happened, and
// until that's ticked off.
spec fn keeps_releases(before: Book, after: Book, change: Change) -> Bool {
  every release: Release {
    is_ticked_off = change is :tick_off(event, _) and event == release.event
    stays = before.calls.releases.has(release) and not is_ticked_off
    after.calls.releases.has(release)
      == (stays
        or is_new_release(before.calls, before.ladder, after.ladder, kind_of(change), release))
  }
}

// **A release never takes its own client off the list,** or loses their phone number.
spec fn keeps_released_clients(before: Book, after: Book) -> Bool {
  every id, was in before.ladder.holds {
    if not after.ladder.holds.has(id) and is_listed(before.calls, before.ladder, was.event) {
      is_listed(after.calls, after.ladder, was.event)
        and after.events.get(was.event) == before.events.get(was.event)
    }
  }
}

// **Nobody lapses unawares.** Each hold that has gone has a call, with the deadline that it missed.
spec fn lists_all_lapsed(before: Ladder, after: Book) -> Bool {
  opaque
  every id, was in before.holds {
    after.ladder.holds.has(id) or any release in after.calls.releases {
      release.id == id and release.event == was.event and has_lapsed(before, release)
    }
  }
}

// Clearing leaves the halls, and each hold that remains, just as they were.
spec fn only_removes(before: Book, after: Book) -> Bool {
  opaque
  identical(after.halls, before.halls)
    and every id, hold in after.ladder.holds { identical(before.ladder.holds.get(id), some(hold)) }
}

// **Undo can't take back a phone call.** All is as it was, except that whoever has since been
// ticked off is in doubt, and so on the list, and isn't told in time if they heard of another
// deadline.
pub spec fn restores(earlier: Book, told: [Told], book: Book) -> Bool {
  identical(book, Book { ..earlier, calls: book.calls })
    and book.calls.releases == earlier.calls.releases
    and recalls_warnings(earlier.calls, told, book.calls)
    and (every id, _ in earlier.calls.believed { book.calls.believed.has(id) })
    and (every doubt in earlier.calls.doubts { book.calls.doubts.has(doubt) })
    and every each in told {
      not book.ladder.holds.has(each.id)
        or (book.calls.doubts.has(each) and book.calls.believed.has(each.id))
    }
}

// The harm that must never happen: a client's hold changes, and nobody is told to call them. The
// one exception is a hold that's bumped or over, when others are cleared.
pub proof fn no_client_is_left_in_the_dark(
  before: Book,
  change: Change,
  id: HoldId,
  told: Position,
) {
  require is_at(before.ladder, id, told), not before.calls.believed.has(id)
  require if change is :clear(cutoff) {
    before.ladder.holds[id].status is not :bumped and told.booking.dates.last_day() >= cutoff
  }

  claim if before.after(change) returns after {
    if after.ladder.holds.has(id) and not is_at(after.ladder, id, told) {
      after.calls.believed.get(id) == told and is_for(after, id, before.ladder.holds[id].event)
    }
  }
}

// Nor may a client whose tick was undone leave the list by anything but another tick.
pub proof fn only_a_tick_settles_a_doubt(
  before: Book,
  change: Change,
  doubt: Told,
  event: EventId,
) {
  require is_consistent(before), before.calls.doubts.has(doubt), is_for(before, doubt.id, event)
  require not (change is :tick_off(ticked, _) and ticked == event)

  claim if before.after(change) returns after {
    is_listed(after.calls, after.ladder, event)
      and (after.calls.doubts.has(doubt) or not after.ladder.holds.has(doubt.id))
  }
}
