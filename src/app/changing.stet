// How a change gets into the book. All but undo go through `App.carry_out`.
part of app

pub data Refused { message: Text }

// Returns the book as it would be after these changes.
fn App.preview(self, changes: [Change]) -> Book {
  var next = copy @book.value
  for change in changes {
    next = next.after(change) catch e {
      message: Text = match e {
        Refusal(reason) => words.refusal(next, reason)
        HallRefusal(reason) => words.hall_refusal(reason)
        LapseRefusal(reason) => words.lapse_refusal(reason)
        NothingToClear(reason) => words.nothing_to_clear(reason.cutoff)
      }

      fail Refused { message }
    }
  }

  next
}

// The change would put a hold ahead of this other one, which it doesn't name.
spec fn passes_over(book: Book, change: Change, other: HoldId) -> Bool {
  match change {
    :move(id, booking) => is_owed_first(book.ladder.holds, other, id, booking)
    :trade_places(rising, falling) => stands_between(book.ladder.holds, other, rising, falling)
    else => false
  }
}

// Makes and saves the changes as one step. Returns false if it has said why not, or asked first.
pub fn App.perform(edit self, description: Str, changes: [Change]) -> ignorable Bool {
  // **Nobody is passed over without a question.**
  claim every change in changes {
    every other: HoldId {
      if passes_over((old @book).value, change, other) { not result }
    }
  }

  claim result == (@message is some(:done(_)))
  claim if result {
    last BookFile.save(_, saved) returned _ and identical(saved, @book.value)
  }

  claim if result {
    last App.preview(_, asked) returned next and asked == changes and identical(next, @book.value)
  }

  claim result
    or identical(@book, old @book)
    or (last BookFile.read_if_changed returned some(theirs) and identical(theirs, @book.value))

  if @aim is :this_key_is_stale {
    @complain("Not done: someone else has changed what you had selected. Look, and try again.")
    return false
  }

  for change in changes {
    if @question_before(change) is some(title) {
      @ask(title, description, changes)
      return false
    }
  }

  @carry_out(description, changes)
}

// Returns what to ask, if the change would pass somebody over.
fn App.question_before(self, change: Change) -> Text? {
  claim (result is not none) == any other: HoldId { passes_over(@book.value, change, other) }

  match change {
    :move(id, booking) if not @book.ladder.owed_first(id, booking).is_empty() =>
      "Put {@book.event_of(id).name} back in line for {words.booking(@book.value, booking)}?"
    :trade_places(rising, falling)
      if not @book.ladder.passed_by_trade(rising, falling).is_empty() =>
        "Put {@book.event_of(rising).name} ahead of {@book.event_of(falling).name}?"
    else => none
  }
}

fn App.carry_out(edit self, description: Str, changes: [Change]) -> Bool {
  // **What's shown as made is saved.**
  claim result == (@message is some(:done(_)))
  claim if result {
    last BookFile.save(_, saved) returned _ and identical(saved, @book.value)
  }

  claim if result {
    last App.preview(_, asked) returned next and asked == changes and identical(next, @book.value)
  }

  claim result
    or identical(@book, old @book)
    or (last BookFile.read_if_changed returned some(theirs) and identical(theirs, @book.value))

  // **One undo brings it all back.**
  claim if result {
    @history.last() is some(step)
      and identical(step.before, old @book)
      and (changes is not [:clear(_)] or step.told.is_empty())
  }

  before = @book
  @save(Frozen.of(@preview(changes))) catch refused {
    @message = :problem(refused.message)
    return false
  }

  @keep_for_undo(description, before, changes)
  @message = :done(description)
  true
}
