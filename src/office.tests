// Two people take turns at the keys, and the same work is done on paper. office_checks.tests
// compares the two, and workdays.tests has the tests.
import time
import extra/term_ui as ui
import ./desk { Desk, clear, desk_with, down, escape, home }
import ./diary { Cell, Entry, cells_of }
import ./floor { Day }
import ./ladder { HoldId, Standing }
import ./paper { Paper, Said, name }
import ./samples { EventNumber, Operation, Wanted, lane, pick, two_halls }

fn is_name(word: Str) -> Bool { word.size == 2 and word[0] == 'E' }

// Returns the names that follow a phrase, on each line of the screen that has it.
pub fn names_after(phrase: Str, screen: Str) -> List<Text> {
  rest = screen.lines().filter_map(line => line.cut_text(phrase).1).join(" ").replace(",", "")
  rest.words().filter(is_name).map(word => "{word}").sorted()
}

pub table badge(standing: Standing) -> (Str, Text) {
  :confirmed    => ("■", "confirmed")
  :first        => ("★", "first in line")
  :behind(2)    => ("○", "2nd in line")
  :behind(3)    => ("○", "3rd in line")
  :behind(rank) => ("○", "{rank}th in line")
  :bumped       => ("×", "bumped")
  :reopened     => ("×", "open again")
}

const letters = ["A", "B", "C"]

// Returns the keys that fill in a form from its Hall on, and accept it.
fn typed(wanted: Wanted) -> Text {
  hall = if wanted.hall() == 1 { "Ballroom" } else { "Annex" }
  first = letters[min(wanted.one_room, wanted.other_room)]
  last = letters[max(wanted.one_room, wanted.other_room)]
  fields = "{hall}\t{first}-{last}\t1970-01-0{wanted.opens + 1}\t{wanted.days}\t{wanted.setup_days}"
  "{clear}{fields.replace("\t", "\t{clear}")}\r"
}

pub data Office {
  desk: Desk,
  idle_desk: Desk,
  paper: Paper = Paper {},
  // The papers that undo can go back to, at each desk.
  past: List<Paper> = [],
  idle_past: List<Paper> = [],
}

// An office with two halls, which has tried to place each of these holds.
pub fn Office.new(opening: [(EventNumber, Wanted)]) -> Office {
  var office = Office { desk: desk_with(two_halls()), idle_desk: Desk.new() }
  for (event, wanted) in opening { office.act(:ladder(:place(event, wanted))) }
  office
}

// Each hold is for an event of its own, and they all open in one hall on one day.
pub fn Office.crowded(opening: [Wanted]) -> Office {
  var office = Office.new([])
  for at, wanted in opening {
    office.act(:ladder(:place(at + 1, Wanted { ..wanted, hall_choice: 0, opens: 3 })))
  }

  office
}

// Puts the cursor on a hold in one of its lanes, and returns that lane.
fn Office.select(edit self, id: HoldId, choice: u8 = 0) -> ignorable Cell {
  (hall, room, day) = pick(@paper.diary.entries[id].cells, choice) else panic("a hold has a lane")
  @desk.press("1")
  book = @desk.state.book
  @desk.state.cursor.go_to_lane(book.value, lane(letters[room], day, hall))
  @desk.state.cursor.settle(book.value, id)
  (hall, room, day)
}

// Goes down a tab's list until the screen shows the event as selected.
pub fn Office.find_in_list(edit self, tab: Str, event: Int) {
  @desk.press("{tab}{home}")
  for _ in @paper.clients() {
    // A row's own name comes before those that are ahead of it.
    row = ui.highlighted_text(@desk.frame())
    if row.words().first_where(is_name) == name(event)[..] { return }

    @desk.press(down)
  }

  panic("{name(event)} isn't listed")
}

fn Office.place(edit self, event: Int, wanted: Wanted) -> Bool {
  if @paper.diary.of_event(event).first() is some(beside) {
    @select(beside)
    @desk.press("a{typed(wanted)}{escape}")
  } else {
    @desk.press("1n{name(event)}\t\t\t{typed(wanted)}{escape}")
  }

  ids = @desk.state.book.ladder.holds.keys()
  id = ids.first_where(each => not @paper.diary.entries.has(each)) else HoldId(0)
  if not @paper.write(id, Entry { event, cells: [] }, wanted) { return false }
  @paper.told[id] = @paper.truth(id)
  true
}

// The last key has to have asked about exactly these events, or nothing if there are none.
fn Office.agree_to_pass(edit self, phrase: Str, names: [Text]) {
  expect names_after(phrase, @desk.screen()) == names
  expect @desk.is_asking() == not names.is_empty()
  @desk.press(if names.is_empty() { escape } else { "y" })
}

fn Office.move(edit self, id: HoldId, wanted: Wanted) -> Bool {
  @select(id)
  @desk.press("e\t\t\t{typed(wanted)}")
  owed = @paper.names(@paper.diary.owed_first(id, cells_of(wanted)))
  stays = wanted.booking() == @paper.bookings[id]
  is_moved = not stays and @paper.write(id, @paper.diary.entries[id], wanted)
  @agree_to_pass("Offer it first to", if is_moved { owed } else { [] })
  stays or is_moved
}

fn Office.rerank(edit self, id: HoldId, choice: u8) -> Bool {
  page = @paper.diary.page(@select(id, choice / 2))
  is_rising = choice % 2 == 0
  @desk.press(if is_rising { "+" } else { "-" })
  place = page.find(id) else return false
  other = page.get(if is_rising { place - 1 } else { place + 1 }) else return false
  (rising, falling) = if is_rising { (id, other) } else { (other, id) }
  passed = @paper.diary.between(rising, falling).map(each => name(@paper.diary.entries[each].event))
  @agree_to_pass("It passes", passed.sorted())
  @paper.diary.trade(rising, falling)
  true
}

// Returns the question, which has to show each call that the release would add or alter. A clearing
// has a cutoff.
fn Office.release(edit self, key: Str, holds: [HoldId], cutoff: Day? = none) -> ignorable Text {
  before = copy @paper
  owners = holds.map(id => before.diary.entries[id].event)
  for at, id in holds {
    @paper.diary.erase(id)
    if before.to_call().has(owners[at]) { @paper.released[id] = owners[at] }
  }

  if cutoff is some(date) {
    @paper.cleared.extend(holds)
    @paper.pass_over_the_past(before, date)
  }

  @desk.session.resize((80, 100))
  question = @desk.press(key)
  @desk.session.resize((80, 24))
  for event in before.clients() {
    has_moved = @paper.diary.of_event(event).any(id => @paper.truth(id) != before.truth(id))
    expect question.contains("│ {name(event)} ")
      == ((owners.has(event) or has_moved) and @paper.to_call().has(event))
  }

  @desk.press("y")
  question
}

// Does it at the keys and on paper. Returns whether it's one that can be undone.
fn Office.operate(edit self, operation: Operation) -> Bool {
  ids = @paper.diary.entries.keys()
  match operation {
    :place(event, wanted) | :place_more(event, wanted) => @place(event, wanted)
    :move(choice, wanted) => @move(pick(ids, choice) else return false, wanted)
    :trade(choice, lane_choice) => @rerank(pick(ids, choice) else return false, lane_choice)
    :confirm(event) => {
      if not @paper.events().has(event) { return false }
      @find_in_list("3", event)
      @desk.press("cy")
      @paper.diary.confirm(event)
    }
    :release(event) => {
      holds = @paper.diary.of_event(event)
      @select(holds.last() else return false)
      @release("r", holds)
      true
    }
    :release_hold(choice) => {
      id = pick(ids, choice) else return false
      @select(id)
      @release("x", [id])
      true
    }
  }
}

fn Office.put_back_in_line(edit self, choice: u8) -> Bool {
  bumped = @paper.diary.entries.filter((_, entry) => entry.is_bumped)
  id = pick(bumped.keys(), choice) else return false
  @select(id)
  @desk.press(if choice % 3 == 2 { "m\r" } else { "b" })
  owed = @paper.names(@paper.diary.owed_first(id, bumped[id].cells))
  is_back = @paper.diary.write(id, bumped[id])
  @agree_to_pass("Offer it first to", if is_back { owed } else { [] })
  is_back
}

// It keeps its own paper for undo, as the call has to be noted on that one too.
fn Office.phone(edit self, choice: u8) {
  event = pick(@paper.to_call(), choice) else return
  @find_in_list("2", event)
  @desk.press(" ")
  @past.push(@paper)
  for id in @paper.untold(event) + @paper.released_of(event) {
    @paper.told[id] = @paper.truth(id)
    @paper.unsure.swap_remove(id)
    @paper.phone_log.push(Said { id, news: @paper.truth(id), day: @desk.today })
    for edit earlier in @past { earlier.told_since.push((id, @paper.truth(id))) }
  }

  @paper.released.retain((_, each) => each != event)
}

pub fn Office.undo(edit self) {
  @desk.press("u")
  @paper = @past.pop() else return
  for (id, news) in replace(edit @paper.told_since, []) {
    if not @paper.diary.entries.has(id) { continue }
    @paper.phone_log.push(Said { id, news, day: none })
    @paper.unsure[id] = @paper.beliefs(id) + [news]
    if news != @paper.truth(id) { @paper.told[id] = news }
  }
}

pub type DaysAhead = Int where 0 <= it <= 2

fn Office.challenge(edit self, choice: u8, days: DaysAhead) -> Bool {
  event = pick(@paper.events(), choice) else return false
  ahead = @paper.ahead_of(event)
  is_allowed = @paper.challenges.has(event) or (@paper.can_wait(event) and not ahead.is_empty())
  @find_in_list("3", event)
  @desk.press("h")
  expect (@desk.state.dialog is not none) == is_allowed
  if not is_allowed { return false }

  deadline = Day(@desk.today + days)
  question = @desk.press("{clear}{time.Date.from_day_number(deadline)}\r")
  expect names_after("│   ! ", question)
    == ahead.map(id => name(@paper.diary.entries[id].event)).sorted()
  @desk.press("y")
  @paper.challenges[event] = deadline
  true
}

fn Office.withdraw(edit self, choice: u8) -> Bool {
  event = pick(@paper.challenges.keys(), choice) else return false
  @find_in_list("5", event)
  @desk.press("wy")
  @paper.challenges.swap_remove(event)
  true
}

fn Office.lapse(edit self, choice: u8) -> Bool {
  event = pick(@paper.challenges.keys(), choice) else return false
  before = copy @paper
  going = before.ahead_of(event).filter(id => {
    before.challenges[event] < @desk.today
      and before.is_told_in_time(id)
      and not before.challenges.has(before.diary.entries[id].event)
  })

  @find_in_list("5", event)
  @desk.session.resize((80, 100))
  question = @desk.press("l")
  @desk.session.resize((80, 24))
  expect @desk.is_asking() == not going.is_empty()
  if going.is_empty() { return false }

  expect question.count("wasn't told in time") + question.count("has a challenge of its own")
    == before.ahead_of(event).size - going.size
  @desk.press("y")
  for id in going {
    @paper.diary.erase(id)
    @paper.released[id] = before.diary.entries[id].event
    @paper.missed[id] = before.deadline(id)
  }

  true
}

// The date is counted from the first day that an event ends, so that some events usually stay.
fn Office.clear_out(edit self, days: DaysAhead) -> Bool {
  before = copy @paper
  first_end = before.events().map(event => before.last_day(event)).min() else return false
  cutoff = Day(first_end + days)
  going = before.events().filter(event => before.last_day(event) < cutoff)
  keys = "3o{clear}{time.Date.from_day_number(cutoff)}\r"
  if going.is_empty() {
    expect @desk.press(keys).contains("Nothing to clear")
    @desk.press(escape)
    return false
  }

  question = @release(keys, going.flat_map(event => before.diary.of_event(event)), cutoff)
  expect question.contains("Clear {going.size} event")
  for event in before.events() {
    (mark, standing) = badge(before.worst_standing(event))
    expect question.contains("{name(event)}: {mark} {standing}") == going.has(event)
  }

  true
}

pub type Action =
  | ladder(Operation)
  | sell(u8)
  | lose_sale(u8)
  | put_back(u8)
  | phone(u8)
  | undo
  | change_desks
  | challenge(u8, DaysAhead)
  | withdraw(u8)
  | lapse(u8)
  | clear_out(DaysAhead)
  | next_day

pub fn Office.act(edit self, action: Action) {
  // The paper knows an event by its name, so a released one gets its call before that's used again.
  if action is :ladder(:place(event, _) | :place_more(event, _))
      and not @paper.events().has(event)
      and @paper.to_call().find(event) is some(row) {
    @act(:phone(u8(row)))
  }

  before = copy @paper
  is_made = match action {
    :ladder(operation) => @operate(operation)
    :sell(choice) => {
      leaders = @paper.events().filter(event => @paper.worst_standing(event) is :first)
      @operate(:confirm(EventNumber(pick(leaders, choice) else return)))
    }
    :lose_sale(choice) => {
      sales = @paper.diary.entries.values().filter(entry => entry.is_confirmed)
      sale = pick(sales, choice) else return
      @operate(:release(EventNumber(sale.event)))
    }
    :put_back(choice) => @put_back_in_line(choice)
    :phone(choice) => return @phone(choice)
    :challenge(choice, days) => @challenge(choice, days)
    :withdraw(choice) => @withdraw(choice)
    :lapse(choice) => @lapse(choice)
    :clear_out(days) => @clear_out(days)
    :next_day => {
      @desk.today += 1
      @idle_desk.today += 1
      false
    }
    :undo => {
      @undo()
      false
    }
    :change_desks => {
      swap(edit @desk, edit @idle_desk)
      swap(edit @past, edit @idle_past)
      if @desk.state.book.value != @idle_desk.state.book.value { @past.clear() }
      @desk.catch_up()
      false
    }
  }

  @paper.challenges = @paper.challenges.filter((event, _) => @paper.can_wait(event))
  if is_made { @past.push(before) }
}
