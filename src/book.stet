// All that the program keeps: the halls, the events, their holds and the calls to make.
import json { Json }
import unicode
import ./calls {
  Calls, ChangeKind, Position, Release, Told, believes, has_lapsed, has_only_news, is_at,
  is_housekeeping, is_listed, is_new_release, is_noted, is_told_in_time, recalls_warnings,
  spares_newcomers, warns_everyone,
}
import ./floor { Booking, Day, HallId, Lane, Space, max_rooms, needs }
import ./ladder {
  EventId, Hold, HoldId, Ladder, Standing, blocks, can_challenge, can_confirm, comes_before,
  has_bought, has_deadline, has_standing, is_ahead, is_waiting, obstructs, stands_in,
}

part book/clearing
part book/lapsing
part book/rules

pub type RoomCount = Int where 1 <= it <= max_rooms

pub data Hall { name: Text, rooms: RoomCount }

pub data Event { name: Text, client: Text = "", phone: Text = "" }

// Every hold is for one of the events and fits one of the halls. Every event has a hold, or a call
// to make about one that was released.
pub type Book {
  pub readonly halls: Map<HallId, Hall>,
  pub readonly events: Map<EventId, Event>,
  pub readonly ladder: Ladder,
  pub readonly calls: Calls,
}

Book is Json { is_saved = true }

// Its ids have to come from the book that it's applied to, and a booking has to fit its hall.
pub type Change =
  | add_hall(Hall)
  | edit_hall(HallId, Hall)
  | remove_hall(HallId)
  | add_event(Event, Booking)
  | add_hold(EventId, Booking)
  | edit_event(EventId, Event)
  | move(HoldId, Booking)
  | trade_places(rising: HoldId, falling: HoldId)
  | confirm(EventId)
  | release(EventId)
  | release_hold(HoldId)
  | challenge(EventId, deadline: Day)
  | withdraw(EventId)
  | lapse(challenger: EventId, today: Day)
  | clear(cutoff: Day)
  | tick_off(EventId, today: Day)

fn kind_of(change: Change) -> ChangeKind {
  // The rules in book/rules use this too, so it's held to its meaning here.
  claim (result is :lapse) == (change is :lapse(_, _))
  claim every day: Day {
    (result == :clearing(day)) == (change is :clear(cutoff) and cutoff == day)
  }

  match change {
    :lapse(_, _) => :lapse
    :clear(cutoff) => :clearing(cutoff)
    else => :other
  }
}

pub type HallRefusal = name_taken | in_use

pub fn Book.new() -> Book {
  Book { halls: Map(), events: Map(), ladder: Ladder.new(), calls: Calls.new() }
}

pub fn Book.hold(self, id: HoldId) -> read Hold { @ladder.holds[id] }

pub fn Book.event_of(self, id: HoldId) -> read Event { @events[@hold(id).event] }

pub spec fn is_for(book: Book, id: HoldId, event: EventId) -> Bool {
  book.ladder.holds.get(id) is some(hold) and hold.event == event
}

// Returns an event's holds, from the earliest.
pub fn Book.holds_of(self, event: EventId) -> List<HoldId> {
  claim every id: HoldId { result.has(id) == is_for(self, id, event) }

  @by_date(@ladder.holds.filter_map((id, hold) => if hold.event == event { id } else { none }))
}

spec fn is_no_worse(standing: Standing, other: Standing) -> Bool {
  match other {
    :confirmed => standing is :confirmed
    :first => standing is :confirmed | :first
    :behind(limit) =>
      standing is :confirmed | :first or (standing is :behind(rank) and rank <= limit)
    :reopened => standing is not :bumped
    :bumped => true
  }
}

// An event stands where its worst hold does, so it's first only if none of them is behind.
pub fn Book.standing_of(self, event: EventId) -> Standing {
  spec holds = @ladder.holds

  // **Really first.** It has holds left to confirm, and each leads in every room and day.
  claim (result is :first) == can_confirm(holds, event)
  claim (result is :confirmed)
    == every _, hold in holds { hold.event != event or hold.status is :confirmed }

  claim any id, hold in holds { hold.event == event and has_standing(holds, id, result) }
  claim every id, hold in holds {
    every standing: Standing {
      if hold.event == event and has_standing(holds, id, standing) { is_no_worse(standing, result) }
    }
  }

  standings = @holds_of(event).map(id => @ladder.standing(id))
  standings.max_by(distance_from_confirmed) else panic("only an event with a hold has a standing")
}

pub fn Book.events_to_call(self) -> List<EventId> {
  claim result.all_distinct(event => event)
  claim every event: EventId { result.has(event) == is_listed(@calls, @ladder, event) }

  @calls.events(@ladder)
}

// Returns the releases that an event's client has yet to hear of, from the earliest hold.
pub fn Book.releases_of(self, event: EventId) -> List<Release> {
  @calls.releases
    .filter(release => release.event == event)
    .sorted_by(release => release.heard.booking.dates.opens)
}

// Returns the events that these holds are for, from the earliest hold.
pub fn Book.events_of(self, ids: [HoldId]) -> List<EventId> {
  claim result.all_distinct(event => event)
  claim every event: EventId {
    result.has(event) == any id in ids { is_for(self, id, event) }
  }

  Set.of(@by_date(ids).map(id => @hold(id).event)).keys()
}

// Searches the names, the clients and the phone numbers.
pub fn Book.events_matching(self, search: Str) -> List<EventId> {
  wanted = unicode.name_key(search)
  @events_of(@ladder.holds.keys()).filter(id => {
    Event { name, client, phone } = @events[id]
    wanted.is_empty() or unicode.name_key("{name} {client} {phone}").contains(wanted)
  })
}

// Returns the events that are ahead of any of this one's holds, or have bought its floor.
pub fn Book.events_in_the_way(self, event: EventId) -> List<EventId> {
  claim every rival: EventId {
    result.has(rival) == any id: HoldId {
      is_for(self, id, event) and any other: HoldId {
        is_for(self, other, rival) and obstructs(@ladder.holds, other, id)
      }
    }
  }

  @events_of(@holds_in_the_way(@holds_of(event)))
}

fn Book.holds_in_the_way(self, ids: [HoldId]) -> List<HoldId> {
  claim every other: HoldId {
    result.has(other) == any id in ids { obstructs(@ladder.holds, other, id) }
  }

  ids.flat_map(id => @ladder.in_the_way_of(id))
}

// Returns the holds that are ahead of any of an event's, from the earliest.
pub fn Book.holds_ahead_of(self, event: EventId) -> List<HoldId> {
  claim every id: HoldId { result.has(id) == blocks(@ladder.holds, id, event) }

  @by_date(@ladder.blocking(event))
}

// Returns the events that have an open challenge, from the earliest deadline.
pub fn Book.challengers(self) -> List<EventId> {
  @ladder.challenges.keys().sorted_by(event => @ladder.challenges[event])
}

pub type Progress = won | days_left(Int) | due_today | overdue

pub fn Book.progress_of(self, challenger: EventId, today: Day) -> Progress {
  if @ladder.blocking(challenger).is_empty() { return :won }
  days = @ladder.challenges[challenger] - today
  if days > 0 { :days_left(days) } else if days == 0 { :due_today } else { :overdue }
}

fn Book.by_date(self, ids: [HoldId]) -> List<HoldId> {
  ids.sorted_by(id => @hold(id).booking.dates.opens)
}

fn distance_from_confirmed(standing: Standing) -> (Int, Int) {
  match standing {
    :confirmed => (0, 0)
    :first => (1, 0)
    :behind(rank) => (2, rank)
    :reopened => (3, 0)
    :bumped => (4, 0)
  }
}

pub fn Book.has_room_for(self, space: Space) -> Bool {
  @halls.get(space.hall) is some(hall) and space.last_room < hall.rooms
}

// Returns the book as it would be after a change, or fails with why that's refused.
pub fn Book.after(self, change: Change) -> Book {
  claim if succeeds {
    change is :trade_places(_, _) or nobody_passes(@ladder, result.ladder)
  }

  claim if succeeds { keeps_bumped_order(@ladder, result.ladder) }
  claim if succeeds { does_as_asked(self, result.ladder, change) }
  claim if succeeds { adds_only_as_asked(@ladder, result.ladder, change) }
  claim if succeeds { bumps_only_as_asked(@ladder, result.ladder, change) }
  claim if succeeds and change is :trade_places(rising, falling) {
    has_traded(@ladder, result.ladder, rising, falling)
  }

  claim if succeeds { keeps_challenges(@ladder, result.ladder, change) }
  claim if change is :challenge(event, _) { succeeds == can_challenge(@ladder, event) }
  claim if change is :lapse(event, today) {
    succeeds == any id: HoldId { lapses(self, id, event, today) }
  }

  claim if change is :clear(cutoff) {
    succeeds == any id: HoldId { would_be_cleared(self, id, cutoff) }
  }

  claim if succeeds and change is :clear(_) { only_removes(self, result) }

  claim if succeeds and change is :challenge(_, _) | :withdraw(_) {
    identical(result.ladder.holds, @ladder.holds)
  }

  claim if succeeds { keeps_clients(self, result, change) }
  claim if is_consistent(self) and change is :add_event(event, booking) {
    succeeds == @ladder.sales_on(booking).is_empty()
      and if succeeds { has_placed(self, result, event, booking) }
  }

  claim if succeeds { keeps_calls(self, result, change) }
  claim if succeeds { keeps_doubts(self, result, change) }
  claim if succeeds { keeps_warnings(self, result, change) }
  claim if succeeds { keeps_releases(self, result, change) }
  claim if succeeds { keeps_released_clients(self, result) }
  claim if succeeds and change is :lapse(_, _) { lists_all_lapsed(@ladder, result) }
  claim if succeeds and has_only_news(@calls, @ladder) {
    has_only_news(result.calls, result.ladder)
  }

  claim if succeeds and warns_everyone(@calls, @ladder) {
    warns_everyone(result.calls, result.ladder)
  }

  claim if succeeds and change is :tick_off(_, _) { identical(result.ladder, @ladder) }
  claim if change is :confirm(event) { succeeds == can_confirm(@ladder.holds, event) }
  claim if change is :release(_)
      | :release_hold(_)
      | :trade_places(_, _)
      | :withdraw(_)
      | :tick_off(_, _) {
    succeeds
  }

  // No change leaves a book that `decode` would call inconsistent.
  claim if succeeds and is_consistent(self) and suits(change, self) { is_consistent(result) }

  var next = copy self
  next.apply(change)
  spec applied = next
  next.calls.follow(@ladder, next.ladder, kind_of(change))
  prove every release in next.calls.releases {
    applied.calls.releases.has(release)
      or (@ladder.holds.get(release.id) is some(was)
        and was.event == release.event
        and (applied.calls.believed.get(release.id) == release.heard
          or release.heard.booking == was.booking))
  }

  prove if is_consistent(self) and suits(change, self) {
    every release in next.calls.releases {
      next.events.has(release.event) and next.has_room_for(release.heard.booking.space)
    }
  }

  prove if is_consistent(self) and suits(change, self) {
    every event: EventId { not is_named(next, event) or next.events.has(event) }
  }

  named = next.events_named()
  next.events.retain((id, _) => named.has(id))
  next
}

// Returns what a call about this event would tell its client.
pub fn Book.news_for(self, event: EventId) -> List<Told> {
  held = @holds_of(event)
    .filter(id => @calls.believed.has(id))
    .map(id => Told { id, place: calls.position(@ladder, id) })
  held + @releases_of(event).map(release => release.news())
}

// Returns this earlier book for undo to bring back, given what clients have been told since. It
// fails if one of those calls named rooms that this book doesn't have.
pub fn Book.restored(self, told: [Told]) -> Book {
  claim if succeeds { restores(self, told, result) and is_consistent(result) }
  claim if told.is_empty() and is_consistent(self) { succeeds }
  claim if succeeds and warns_everyone(@calls, @ladder) {
    warns_everyone(result.calls, result.ladder)
  }

  var next = copy self
  next.calls.recall(@ladder, told)
  if not next.matches_up() { fail HallRefusal.in_use }
  next
}

fn Book.events_named(self) -> Set<EventId> {
  claim every event: EventId { result.has(event) == is_named(self, event) }

  Set.of(@ladder.holds.map((_, hold) => hold.event) + @calls.releases.map(release => release.event))
}

fn Book.apply(edit self, change: Change) {
  claim if succeeds {
    change is :trade_places(_, _) or nobody_passes(old @ladder, @ladder)
  }

  claim if succeeds { keeps_bumped_order(old @ladder, @ladder) }
  claim if succeeds { does_as_asked(old self, @ladder, change) }
  claim if succeeds { adds_only_as_asked(old @ladder, @ladder, change) }
  claim if succeeds { bumps_only_as_asked(old @ladder, @ladder, change) }
  claim if change is :trade_places(rising, falling) {
    has_traded(old @ladder, @ladder, rising, falling)
  }

  claim if succeeds { keeps_challenges(old @ladder, @ladder, change) }
  claim if change is :challenge(event, _) { succeeds == can_challenge(old @ladder, event) }
  claim if change is :lapse(event, today) {
    succeeds == any id: HoldId { lapses(old self, id, event, today) }
  }

  claim if change is :clear(cutoff) {
    succeeds == any id: HoldId { would_be_cleared(old self, id, cutoff) }
  }

  claim if change is :clear(_) { only_removes(old self, self) }

  claim if change is :challenge(_, _) | :withdraw(_) { identical(@ladder.holds, old @ladder.holds) }

  claim if succeeds { keeps_clients(old self, self, change) }
  claim every id, _ in (old @events) { @events.has(id) }
  claim if change is :release(_) | :release_hold(_) | :lapse(_, _) | :clear(_) {
    identical(@events, old @events)
  }

  claim if is_consistent(old self) and change is :add_event(event, booking) {
    succeeds == (old @ladder).sales_on(booking).is_empty()
      and if succeeds { has_placed(old self, self, event, booking) }
  }

  claim if change is :tick_off(_, _) { identical(@ladder, old @ladder) }
  claim if change is :confirm(event) { succeeds == can_confirm(old @ladder.holds, event) }
  claim if change is :release(_)
      | :release_hold(_)
      | :trade_places(_, _)
      | :withdraw(_)
      | :tick_off(_, _) {
    succeeds
  }

  claim keeps_warnings(old self, self, change)
  claim if warns_everyone(old @calls, old @ladder) { warns_everyone(@calls, old @ladder) }
  claim if succeeds { spares_newcomers(old @ladder, @ladder) }
  claim change is :tick_off(_, _) or identical(@calls, old @calls)
  claim every id: HoldId {
    is_ticked_off = change is :tick_off(event, _) and is_for(old self, id, event)
    @calls.believed.get(id) == if is_ticked_off { none } else { (old @calls).believed.get(id) }
  }

  claim every release: Release {
    is_ticked_off = change is :tick_off(event, _) and event == release.event
    @calls.releases.has(release) == ((old @calls).releases.has(release) and not is_ticked_off)
  }

  claim every doubt: Told {
    is_ticked_off = change is :tick_off(event, _) and is_for(old self, doubt.id, event)
    @calls.doubts.has(doubt) == ((old @calls).doubts.has(doubt) and not is_ticked_off)
  }

  claim if has_only_news(old @calls, old @ladder) { has_only_news(@calls, old @ladder) }
  claim if succeeds and is_consistent(old self) and suits(change, old self) {
    every _, hold in @ladder.holds {
      @events.has(hold.event) and @has_room_for(hold.booking.space)
    }
  } by {
    cases change
  }

  claim if succeeds and is_consistent(old self) {
    (every _, was in (old @ladder).holds { @has_room_for(was.booking.space) })
      and (every release in @calls.releases { @has_room_for(release.heard.booking.space) })
      and every _, heard in @calls.believed { @has_room_for(heard.booking.space) }
  } by {
    cases change
  }

  claim if succeeds and is_consistent(old self) {
    every doubt in (old @calls).doubts { @has_room_for(doubt.place.booking.space) }
  } by {
    cases change
  }

  match change {
    :add_hall(hall) => @put_hall(HallId(next_number(@halls.map((id, _) => Int(id)))), hall)
    :edit_hall(id, hall) => {
      // A hold on the whole hall would silently become a hold on part of it.
      if hall.rooms != @halls[id].rooms and @is_in_use(id) { fail HallRefusal.in_use }
      @put_hall(id, hall)
    }
    :remove_hall(id) => {
      if @is_in_use(id) { fail HallRefusal.in_use }
      @halls.retain((each, _) => each != id)
    }
    :add_event(event, booking) => {
      id = EventId(next_number(@events.map((each, _) => Int(each))))
      prove not @events.has(id)
      prove if is_consistent(self) {
        every _, hold in @ladder.holds { hold.event != id }
      }

      prove if is_consistent(self) {
        @ladder.sales_on(booking).is_empty()
          == every _, other in @ladder.holds { not has_bought(other, booking) }
      }

      _ = @ladder.place(id, booking)
      @events[id] = event
    }
    :add_hold(event, booking) => _ = @ladder.place(event, booking)
    :edit_event(id, event) => @events[id] = event
    :move(id, booking) => @ladder.move(id, booking)
    :trade_places(rising, falling) => @ladder.trade_places(rising, falling)
    :confirm(event) => @ladder.confirm(event)
    :release(event) => @ladder.release(event)
    :release_hold(id) => @ladder.release_hold(id)
    :challenge(event, deadline) => @ladder.challenge(event, deadline)
    :withdraw(event) => @ladder.withdraw(event)
    :lapse(event, today) => @ladder.release_holds(@lapsing(event, today))
    :clear(cutoff) => {
      ids = @holds_to_clear(cutoff)
      if ids.is_empty() { fail NothingToClear { cutoff } }
      prove would_be_cleared(self, ids[0], cutoff)
      @ladder.release_holds(ids)
    }
    :tick_off(event, today) => {
      spec was_consistent = is_consistent(self)
      @calls.tick_off(@ladder, event, today)
      prove if was_consistent {
        every _, was in @ladder.holds { @has_room_for(was.booking.space) }
      }

      prove if was_consistent {
        every release in @calls.releases { @has_room_for(release.heard.booking.space) }
      }

      prove if was_consistent {
        every doubt in (old @calls).doubts { @has_room_for(doubt.place.booking.space) }
      }

      prove if was_consistent {
        every _, heard in @calls.believed { @has_room_for(heard.booking.space) }
      }
    }
  }
}

fn next_number(taken: [Int]) -> Int { (taken.max() else 0) + 1 }

fn Book.is_in_use(self, hall: HallId) -> Bool { @spaces_named().any(space => space.hall == hall) }

// A call that's still to be made says where its client may think that the hold is.
fn Book.spaces_named(self) -> List<Space> {
  claim every space: Space {
    result.has(space)
      == ((any _, hold in @ladder.holds { hold.booking.space == space })
        or (any release in @calls.releases { release.heard.booking.space == space })
        or (any doubt in @calls.doubts { doubt.place.booking.space == space })
        or any _, heard in @calls.believed { heard.booking.space == space })
  }

  @ladder.holds.map((_, hold) => hold.booking.space)
    + @calls.believed.map((_, heard) => heard.booking.space)
    + @calls.releases.map(release => release.heard.booking.space)
    + @calls.doubts.map(doubt => doubt.place.booking.space)
}

fn Book.put_hall(edit self, id: HallId, hall: Hall) {
  key = unicode.name_key(hall.name)
  if @halls.any((other_id, other) => other_id != id and unicode.name_key(other.name) == key) {
    fail HallRefusal.name_taken
  }

  @halls[id] = hall
}

pub data Inconsistent {}

Inconsistent is Shown {
  fn text(self) -> LogLine { "its halls, events, holds and calls don't match up" }
}

pub fn Book.encode(self) -> List<u8> { "{json.encode(self)}\n".into_bytes() }

pub fn Book.decode(bytes: [u8]) -> Book {
  claim if succeeds { is_consistent(result) }

  book = json.decode_saved<Book>(bytes)
  if not book.matches_up() { fail Inconsistent {} }
  book
}

fn Book.matches_up(self) -> Bool {
  claim result == is_consistent(self)

  @events_named() == Set.of(@events.keys())
    and @spaces_named().all(space => @has_room_for(space))
    and @calls.believed.all((id, _) => @ladder.holds.has(id))
    and @calls.doubts.all(doubt => @calls.believed.has(doubt.id))
    and @calls.warnings.all((id, _) => @ladder.holds.has(id))
}
