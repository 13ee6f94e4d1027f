// A plain version of the book: the diary, with the calls and the challenges kept on paper beside
// it. It calls none of the program's code.
import ./diary { Diary, Entry, cells_of }
import ./floor { Booking, Day }
import ./ladder { HoldId, Standing }
import ./samples { Wanted }

pub data News {
  booking: Booking,
  standing: Standing,
  is_released: Bool = false,
  is_cleared: Bool = false,
  deadline: Day? = none,
}

// A line in the phone log. It has no day if its tick was undone.
pub data Said { id: HoldId, news: News, day: Day? }

pub data Paper {
  diary: Diary = Diary {},
  bookings: Map<HoldId, Booking> = Map(),
  told: Map<HoldId, News> = Map(),
  // The event of each hold whose client has yet to hear that it's released.
  released: Map<HoldId, Int> = Map(),
  // Calls are noted on the papers that are kept for undo too, since they can't be taken back.
  told_since: List<(HoldId, News)> = [],
  phone_log: List<Said> = [],
  // Once a tick is undone, its client may believe what it said or what they'd heard before.
  unsure: Map<HoldId, List<News>> = Map(),
  challenges: Map<Int, Day> = Map(),
  // The deadline of each released hold that lapsed.
  missed: Map<HoldId, Day?> = Map(),
  cleared: Set<HoldId> = Set(),
}

pub fn name(event: Int) -> Text { "E{event}" }

pub fn Paper.ahead_of(self, event: Int) -> List<HoldId> {
  Set.of(@diary.of_event(event).flat_map(id => @diary.ahead_of(id).keys())).keys()
}

pub fn Paper.deadline(self, id: HoldId) -> Day? {
  @challenges.filter((event, _) => @ahead_of(event).has(id)).values().min()
}

// Returns the days of the ticks that gave a hold's present deadline, since its client last heard
// otherwise.
fn Paper.days_warned(self, id: HoldId) -> List<Day> {
  var days = List<Day>()
  for said in @phone_log.filter(each => each.id == id) {
    if said.news.is_released or said.news.deadline != @deadline(id) {
      days.clear()
    } else if said.day is some(day) {
      days.push(day)
    }
  }

  days
}

pub fn Paper.is_told_in_time(self, id: HoldId) -> Bool {
  @deadline(id) is some(deadline) and @days_warned(id).any(day => day <= deadline)
}

pub fn Paper.can_wait(self, event: Int) -> Bool {
  entries = @diary.of_event(event).map(id => @diary.entries[id])
  not entries.any(entry => entry.is_bumped) and entries.any(entry => not entry.is_confirmed)
}

pub fn Paper.truth(self, id: HoldId) -> News {
  if @released.has(id) {
    return News { ..@told[id], is_released: true, is_cleared: @cleared.has(id) }
  }

  News { booking: @bookings[id], standing: @diary.standing(id), deadline: @deadline(id) }
}

pub fn Paper.untold(self, event: Int) -> List<HoldId> {
  @diary.of_event(event).filter(id => {
    @told[id] != @truth(id)
      or @unsure.has(id)
      or (@deadline(id) is not none and @days_warned(id).is_empty())
  })
}

pub fn Paper.beliefs(self, id: HoldId) -> List<News> { @unsure.get(id) else [@told[id]] }

pub fn Paper.events(self) -> List<Int> {
  Set.of(@diary.entries.map((_, entry) => entry.event)).keys()
}

pub fn Paper.released_of(self, event: Int) -> List<HoldId> {
  @released.filter((_, each) => each == event).keys()
}

pub fn Paper.clients(self) -> List<Int> { Set.of(@events() + @released.values()).keys() }

pub fn Paper.to_call(self) -> List<Int> {
  @clients().filter(event => not (@untold(event) + @released_of(event)).is_empty())
}

pub fn Paper.write(edit self, id: HoldId, entry: Entry, wanted: Wanted) -> Bool {
  if not @diary.write(id, Entry { ..entry, cells: cells_of(wanted) }) { return false }
  @bookings[id] = wanted.booking()
  true
}

// Returns a name for each hold that's in the way of each of the event's holds.
pub fn Paper.rivals(self, event: Int) -> List<Text> {
  @diary.of_event(event)
    .flat_map(id => @diary.in_the_way_of(id))
    .map(id => name(@diary.entries[id].event))
}

pub fn Paper.names(self, ids: [HoldId]) -> List<Text> {
  Set.of(ids.map(id => name(@diary.entries[id].event))).keys().sorted()
}

// Returns the names that are owed an offer before each of these holds that's open again.
pub fn Paper.first_offers(self, ids: [HoldId]) -> List<Text> {
  ids
    .filter(id => @diary.standing(id) is :reopened)
    .flat_map(id => @names(@diary.owed_first(id, @diary.entries[id].cells)))
    .sorted()
}

pub fn Paper.worst_standing(self, event: Int) -> Standing {
  standings = @diary.of_event(event).map(id => @diary.standing(id))
  if standings.has(:bumped) { return :bumped }
  if standings.has(:reopened) { return :reopened }
  for rank in reverse 2..7 {
    if standings.has(:behind(rank)) { return :behind(rank) }
  }

  if standings.has(:first) { :first } else { :confirmed }
}

pub fn Paper.last_day(self, event: Int) -> Int {
  cells = @diary.of_event(event).flat_map(id => @diary.entries[id].cells)
  cells.map(((_, _, day)) => day).max() else panic("an event has a hold")
}

// After a clearing, nobody has to be told the new standing of a hold that's bumped or over.
pub fn Paper.pass_over_the_past(edit self, before: Paper, cutoff: Day) {
  for id, entry in copy @diary.entries {
    is_past = entry.is_bumped or entry.cells.all(((_, _, day)) => day < cutoff)
    was_owed = before.untold(entry.event).has(id)
    if is_past and not was_owed and @deadline(id) == before.deadline(id) { @told[id] = @truth(id) }
  }
}
