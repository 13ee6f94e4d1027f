// The ladder beside a plain version of it, which keeps a list for each room and day as a paper
// diary would. The plain version calls none of the program's code.
import ./ladder { EventId, HoldId, Ladder, Standing }
import ./samples { EventNumber, Step, Wanted, lane, pick }

type Cell = (Int, Int)  // A room and a day.

data Entry { event: Int, cells: List<Cell>, is_confirmed: Bool = false, is_bumped: Bool = false }

data Diary { entries: Map<HoldId, Entry> = Map(), pages: Map<Cell, List<HoldId>> = Map() }

fn cells_of(wanted: Wanted) -> List<Cell> {
  var cells = List<Cell>()
  for room in min(wanted.one_room, wanted.other_room)..=max(wanted.one_room, wanted.other_room) {
    for before in 1..=wanted.setup_days { cells.push((room, wanted.opens - before)) }
    for after in 0..wanted.days { cells.push((room, wanted.opens + after)) }
  }

  cells
}

fn Diary.page(self, cell: Cell) -> List<HoldId> { @pages.get(cell) else [] }

fn Diary.on_pages(self, cells: [Cell]) -> List<HoldId> { cells.flat_map(cell => @page(cell)) }

fn Diary.strike(edit self, id: HoldId, keeping: [Cell]) {
  for cell, edit page in @pages {
    if not keeping.has(cell) { page.retain(each => each != id) }
  }
}

fn Diary.write(edit self, id: HoldId, entry: Entry) -> Bool {
  for other in @on_pages(entry.cells) {
    is_refused =
      entry.is_confirmed or @entries[other].is_confirmed or @entries[other].event == entry.event
    if other != id and is_refused { return false }
  }

  @strike(id, entry.cells)
  for cell in entry.cells { @pages.get_or_insert(cell, []).push_unique(id) }
  @entries[id] = Entry { ..entry, is_bumped: false }
  true
}

fn Diary.erase(edit self, id: HoldId) {
  @strike(id, [])
  @entries.swap_remove(id)
}

fn Diary.of_event(self, event: Int) -> List<HoldId> {
  @entries.keys().filter(id => @entries[id].event == event)
}

fn Diary.confirm(edit self, event: Int) -> Bool {
  open = @of_event(event).filter(id => not @entries[id].is_confirmed)
  if open.is_empty() or open.any(id => @standing(id) != :first) { return false }
  for id in open {
    @entries[id].is_confirmed = true
    for other in @on_pages(@entries[id].cells).filter(each => each != id) {
      @entries[other].is_bumped = true
      @strike(other, [])
    }
  }

  true
}

fn Diary.trade(edit self, rising: HoldId, falling: HoldId) {
  for _, edit page in @pages {
    if page.find(falling) is some(front) and page.find(rising) is some(back) and front < back {
      page.swap(front, back)
    }
  }
}

fn Diary.ahead_on(self, cell: Cell, id: HoldId) -> List<HoldId> {
  page = @page(cell)
  copy page[..page.find(id) else 0]
}

fn Diary.standing(self, id: HoldId) -> Standing {
  entry = @entries[id]
  if entry.is_confirmed { return :confirmed }
  if entry.is_bumped {
    is_sold = @on_pages(entry.cells).any(other => @entries[other].is_confirmed)
    return if is_sold { :bumped } else { :reopened }
  }

  var worst = 1
  for cell in entry.cells { worst = max(worst, @ahead_on(cell, id).size + 1) }
  if worst == 1 { :first } else { :behind(worst) }
}

fn take_step(edit real: Ladder, edit diary: Diary, step: Step) {
  ids = diary.entries.keys()
  match step {
    :place(event, wanted) | :place_more(event, wanted) => {
      placed = some(real.place(EventId(event), wanted.booking())) catch _ { none }
      entry = Entry { event, cells: cells_of(wanted) }
      expect diary.write(placed else HoldId(0), entry) == (placed is not none)
    }
    :move(choice, wanted) => if pick(ids, choice) is some(id) {
      is_moved = {
        real.move(id, wanted.booking())
        true
      } catch _ {
        false
      }

      expect diary.write(id, Entry { ..diary.entries[id], cells: cells_of(wanted) }) == is_moved
    }
    :trade(one, other) => if pick(ids, one) is some(rising) and pick(ids, other) is some(falling) {
      real.trade_places(rising, falling)
      diary.trade(rising, falling)
    }
    :confirm(event) => {
      is_confirmed = {
        real.confirm(EventId(event))
        true
      } catch _ {
        false
      }

      expect diary.confirm(event) == is_confirmed
    }
    :release(event) => {
      real.release(EventId(event))
      for id in diary.of_event(event) { diary.erase(id) }
    }
    :release_hold(choice) => if pick(ids, choice) is some(id) {
      real.release_hold(id)
      diary.erase(id)
    }
  }
}

test "the ladder agrees with a paper diary" (
  opening: [(EventNumber, Wanted); 5],
  steps: List<Step>,
) {
  var real = Ladder.new(), diary = Diary {}
  for step in opening.map(((event, wanted)) => Step.place(event, wanted)) + steps {
    take_step(edit real, edit diary, step)
    expect real.holds.keys().sorted() == diary.entries.keys().sorted()
    for room, letter in ["A", "B", "C"] {
      for day in -1..8 {
        expect real.line(lane(letter, day)) == diary.page((room, day))
      }
    }

    for id, entry in diary.entries {
      expect real.standing(id) == diary.standing(id)
      expect Set.of(real.ahead_of(id))
        == Set.of(entry.cells.flat_map(cell => diary.ahead_on(cell, id)))
    }
  }
}
