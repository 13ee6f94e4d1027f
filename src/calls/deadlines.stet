// The record of which deadline each client has heard, and when.
part of calls

// The deadline that a hold's client was last given in a call that's ticked off, and the day that
// they first heard it.
pub data Warning { deadline: Day, heard_on: Day }

fn Calls.has_warned(self, id: HoldId, deadline: Day) -> Bool {
  @warnings.get(id) is some(warning) and warning.deadline == deadline
}

// If there's a deadline, it was given in a call that's ticked off.
pub spec fn is_on_record(calls: Calls, id: HoldId, place: Position) -> Bool {
  place.deadline is none
    or (calls.warnings.get(id) is some(warning) and place.deadline == warning.deadline)
}

// **Nobody is on notice unawares.** They've been given the deadline, or they're on the list.
pub spec fn warns_everyone(calls: Calls, ladder: Ladder) -> Bool {
  opaque
  every id, _ in ladder.holds {
    every place: Position {
      if is_at(ladder, id, place) { calls.believed.has(id) or is_on_record(calls, id, place) }
    }
  }
}

// What a call about a hold leaves on record. One that repeats a deadline doesn't make it late.
pub spec fn is_noted(before: Warning?, after: Warning?, deadline: Day?, today: Day) -> Bool {
  day = deadline else return after is none
  is_repeated = before is some(was) and was.deadline == day
  if is_repeated { after == before } else { after == Warning { deadline: day, heard_on: today } }
}

// Records the deadlines in a call about these holds.
fn Calls.note_deadlines(edit self, ladder: Ladder, ids: [HoldId], today: Day) {
  claim every id: HoldId {
    if ids.has(id) {
      every deadline: Day? {
        if has_deadline(ladder, id, deadline) {
          is_noted((old @warnings).get(id), @warnings.get(id), deadline, today)
        }
      }
    } else {
      @warnings.get(id) == (old @warnings).get(id)
    }
  }

  for id in ids { @note_deadline(id, ladder.deadline(id), today) }
}

fn Calls.note_deadline(edit self, id: HoldId, deadline: Day?, today: Day) {
  claim is_noted((old @warnings).get(id), @warnings.get(id), deadline, today)
  claim every each: HoldId {
    each == id or @warnings.get(each) == (old @warnings).get(each)
  }

  day = deadline else return @warnings.retain((each, _) => each != id)
  if not @has_warned(id, day) { @warnings[id] = Warning { deadline: day, heard_on: today } }
}

pub spec fn is_told_in_time(calls: Calls, ladder: Ladder, id: HoldId) -> Bool {
  calls.warnings.get(id) is some(warning)
    and has_deadline(ladder, id, warning.deadline)
    and warning.heard_on <= warning.deadline
}

pub fn Calls.told_in_time(self, ladder: Ladder, id: HoldId) -> Bool {
  claim result == is_told_in_time(self, ladder, id)

  warning = @warnings.get(id) else return false
  ladder.deadline(id) == warning.deadline and warning.heard_on <= warning.deadline
}
