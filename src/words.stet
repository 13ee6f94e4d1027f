// How rooms, days, standings and refusals are put into words.
import time
import zone
import ./book { Book, HallRefusal, LapseRefusal, Progress, Reprieve }
import ./calls { Departure, Position }
import ./floor { Booking, Dates, Day, Lane, Room, Space }
import ./ladder { HoldId, Refusal, Standing }

pub fn day(pattern: Str, number: Day) -> Text {
  zone.format(pattern, time.Date.from_day_number(number).start_of_day())
}

pub fn date(number: Day) -> Text { day("%-d %b %Y", number) }

pub fn day_span(first: Day, last: Day) -> Text {
  end = date(last)
  if first == last { return end }
  if day("%Y", first) != day("%Y", last) { return "{date(first)}–{end}" }
  if day("%b", first) != day("%b", last) { return "{day("%-d %b", first)}–{end}" }
  "{day("%-d", first)}–{end}"
}

pub fn dates(span: Dates) -> Text {
  open = day_span(span.opens, span.last_day())
  if span.setup_days == 0 { open } else { "{open} + {span.setup_days} setup" }
}

pub fn letter(room: Room) -> Text { "{Char(u8(65 + room))}" }

pub fn letters(first: Room, last: Room) -> Text {
  if first == last { letter(first) } else { "{letter(first)}-{letter(last)}" }
}

pub fn space(book: Book, rooms: Space) -> Text {
  hall = book.halls[rooms.hall]
  if hall.rooms == 1 { return hall.name }
  "{hall.name} {letters(rooms.first_room, rooms.last_room)}"
}

pub fn booking(book: Book, held: Booking) -> Text {
  "{space(book, held.space)}, {dates(held.dates)}"
}

pub fn lane(book: Book, at: Lane) -> Text {
  "{space(book, at.as_booking().space)}, {day("%a %-d %b %Y", at.day)}"
}

// Describes lanes of one hall, which are in order of room and then day, as a few blocks.
pub fn lanes(book: Book, all: [Lane]) -> Text {
  var blocks = List<(Space, List<Day>)>()
  for of_room in all.chunks_by(each => each.room) {
    Lane { hall, room, .. } = of_room[0]
    days = of_room.map(each => each.day)
    if edit blocks.last() is some(block) and block.0.last_room + 1 == room and block.1 == days {
      block.0 = Space { ..block.0, last_room: room }
    } else {
      blocks.push((Space { hall, first_room: room, last_room: room }, days))
    }
  }

  blocks.map(((rooms, days)) => "{space(book, rooms)}, {day_runs(days)}").join("; ")
}

fn day_runs(days: [Day]) -> Text {
  var runs = List<Text>(), start = 0
  for at, each in days {
    if at + 1 < days.size and days[at + 1] == each + 1 { continue }
    runs.push(day_span(days[start], each))
    start = at + 1
  }

  runs.join(" and ")
}

pub fn ordinal(number: Int) -> Text {
  suffix = match number % 10 {
    _ if 11 <= number % 100 <= 13 => "th"
    1 => "st"
    2 => "nd"
    3 => "rd"
    else => "th"
  }

  "{number}{suffix}"
}

pub fn standing(of_hold: Standing) -> Text {
  match of_hold {
    :confirmed => "confirmed"
    :first => "first in line"
    :behind(rank) => "{ordinal(rank)} in line"
    :bumped => "bumped"
    :reopened => "open again"
  }
}

pub fn progress(of_challenge: Progress) -> Text {
  match of_challenge {
    :won => "won"
    :days_left(days) => "{days.with_noun("day", "days")} left"
    :due_today => "due today"
    :overdue => "overdue"
  }
}

pub table departure(why: Departure) -> Str {
  :released or :lapsed(_) => "Released"
  :cleared                => "Over and cleared"
}

// What to tell a client who believes one thing, now that another is so. They may have heard of a
// release or a clearing that has since been undone.
pub fn news(heard: Position, now: Standing) -> Text {
  was: Text = if heard.departure is some(why) {
    departure(why).lower_ascii()
  } else {
    standing(heard.standing)
  }

  match now {
    _ if heard.standing == now and heard.departure is none => "Still {standing(now)}."
    :confirmed => "Confirmed."
    :bumped => "Bumped: the space is sold. Offer another."
    :reopened => "The space they lost is open again. Offer a new place in line."
    :first | :behind(_) => "Now {standing(now)} (was {was})."
  }
}

pub fn refusal(book: Book, reason: Refusal) -> Text {
  match reason {
    :sold(id) => "That's sold to {holder(book, id)}."
    :already_held(id) => "This event already holds {booking(book, book.hold(id).booking)}."
    :contested(id) => "A confirmed hold needs free floor, and {holder(book, id)} is there."
    :not_first(id) => {
      "Can't confirm: it's {standing(book.ladder.standing(id))} for {booking(book, book.hold(id).booking)}."
    }
    :out_of_line(id) =>
      "Can't challenge: its hold on {booking(book, book.hold(id).booking)} is bumped."
    :nothing_to_confirm => "That event is already confirmed."
    :nobody_to_challenge => "Can't challenge: nobody is ahead of that event."
  }
}

fn holder(book: Book, id: HoldId) -> Text {
  "{book.event_of(id).name} ({booking(book, book.hold(id).booking)})"
}

pub table hall_refusal(reason: HallRefusal) -> Str {
  :name_taken => "There's already a hall with that name."
  :in_use     => "That hall has holds, or a call to make about one."
}

// This follows an event's name.
pub table reprieve(reason: Reprieve) -> Str {
  :own_challenge => " has a challenge of its own"
  :not_told      => " wasn't told in time"
}

pub fn lapse_refusal(reason: LapseRefusal) -> Text {
  why: Text = match reason {
    :no_challenge => "that event has no challenge"
    :nobody_ahead => "nobody is ahead"
    :too_soon(deadline) => "the deadline of {date(deadline)} hasn't passed"
    :all_stay(reasons) if not reasons.has(:own_challenge) => "nobody who is ahead was told in time"
    :all_stay(reasons) if not reasons.has(:not_told) =>
      "each event ahead has a challenge of its own"
    :all_stay(_) => "each event ahead either wasn't told in time or has a challenge of its own"
  }

  "Nothing can lapse, as {why}."
}

pub fn nothing_to_clear(cutoff: Day) -> Text {
  "Nothing to clear, as no event ended before {date(cutoff)}."
}
