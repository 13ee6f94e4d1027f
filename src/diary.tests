// A plain version of the ladder, which keeps a list for each room and day as a paper diary would.
// It calls none of the program's code, until `expect_agreement` compares the two.
import ./ladder { HoldId, Ladder, Standing }
import ./samples { Wanted, lane }

pub type Cell = (Int, Int, Int)  // A hall, a room and a day.

pub data Entry {
  event: Int,
  cells: List<Cell>,
  is_confirmed: Bool = false,
  is_bumped: Bool = false,
}

// A bumped hold is crossed out, and stays where it was on each page.
pub data Diary { entries: Map<HoldId, Entry> = Map(), pages: Map<Cell, List<HoldId>> = Map() }

pub fn cells_of(wanted: Wanted) -> List<Cell> {
  var cells = List<Cell>()
  for room in min(wanted.one_room, wanted.other_room)..=max(wanted.one_room, wanted.other_room) {
    for before in 1..=wanted.setup_days { cells.push((wanted.hall(), room, wanted.opens - before)) }
    for after in 0..wanted.days { cells.push((wanted.hall(), room, wanted.opens + after)) }
  }

  cells
}

pub fn Diary.page(self, cell: Cell) -> List<HoldId> {
  (@pages.get(cell) else []).filter(id => not @entries[id].is_bumped)
}

fn Diary.crossed_out(self, cell: Cell) -> List<HoldId> {
  (@pages.get(cell) else []).filter(id => @entries[id].is_bumped)
}

fn Diary.on_pages(self, cells: [Cell]) -> List<HoldId> { cells.flat_map(cell => @page(cell)) }

fn Diary.strike(edit self, id: HoldId, keeping: [Cell]) {
  for cell, edit page in @pages {
    if not keeping.has(cell) { page.retain(each => each != id) }
  }
}

pub fn Diary.write(edit self, id: HoldId, entry: Entry) -> Bool {
  for other in @on_pages(entry.cells) {
    is_refused =
      entry.is_confirmed or @entries[other].is_confirmed or @entries[other].event == entry.event
    if other != id and is_refused { return false }
  }

  if entry.is_bumped { @strike(id, []) } else { @strike(id, entry.cells) }
  for cell in entry.cells { @pages.get_or_insert(cell, []).push_unique(id) }
  @entries[id] = Entry { ..entry, is_bumped: false }
  true
}

pub fn Diary.erase(edit self, id: HoldId) {
  @strike(id, [])
  @entries.swap_remove(id)
}

pub fn Diary.of_event(self, event: Int) -> List<HoldId> {
  @entries.keys().filter(id => @entries[id].event == event)
}

pub fn Diary.confirm(edit self, event: Int) -> Bool {
  open = @of_event(event).filter(id => not @entries[id].is_confirmed)
  if open.is_empty() or open.any(id => @standing(id) != :first) { return false }
  for id in open {
    @entries[id].is_confirmed = true
    for other in @on_pages(@entries[id].cells).filter(each => each != id) {
      @entries[other].is_bumped = true
    }
  }

  true
}

pub fn Diary.trade(edit self, rising: HoldId, falling: HoldId) {
  if @entries[rising].is_bumped or @entries[falling].is_bumped { return }
  for _, edit page in @pages {
    if page.find(falling) is some(front) and page.find(rising) is some(back) and front < back {
      page.swap(front, back)
    }
  }
}

pub fn Diary.between(self, rising: HoldId, falling: HoldId) -> List<HoldId> {
  var passed = Set<HoldId>()
  for cell, _ in @pages {
    page = @page(cell)
    if page.find(falling) is some(front) and page.find(rising) is some(back) and front < back {
      passed.extend(page[front + 1..back])
    }
  }

  passed.keys()
}

fn Diary.ahead_on(self, cell: Cell, id: HoldId) -> List<HoldId> {
  page = @page(cell)
  copy page[..page.find(id) else 0]
}

pub fn Diary.standing(self, id: HoldId) -> Standing {
  entry = @entries[id]
  if entry.is_confirmed { return :confirmed }
  if entry.is_bumped {
    is_sold = @on_pages(entry.cells).any(other => @entries[other].is_confirmed)
    return if is_sold { :bumped } else { :reopened }
  }

  var worst = 1
  for cell in entry.cells { worst = max(worst, @ahead_on(cell, id).size + 1) }
  if worst == 1 { :first } else { :behind(worst) }
}

pub fn Diary.ahead_of(self, id: HoldId) -> Set<HoldId> {
  Set.of(@entries[id].cells.flat_map(cell => @ahead_on(cell, id)))
}

pub fn Diary.in_the_way_of(self, id: HoldId) -> List<HoldId> {
  entry = @entries[id]
  if not entry.is_bumped { return @ahead_of(id).keys() }
  Set.of(@on_pages(entry.cells).filter(other => @entries[other].is_confirmed)).keys()
}

// Returns the holds that are open again, and are crossed out above this one on any of these pages.
pub fn Diary.owed_first(self, id: HoldId, cells: [Cell]) -> List<HoldId> {
  above = cells.flat_map(cell => {
    page = @crossed_out(cell)
    copy page[..page.find(id) else 0]
  })

  above.filter(other => @standing(other) is :reopened)
}

pub fn expect_agreement(real: Ladder, diary: Diary) {
  expect real.holds.keys().sorted() == diary.entries.keys().sorted()
  for hall in 1..=2 {
    for room, letter in ["A", "B", "C"] {
      for day in -1..8 {
        expect real.line(lane(letter, day, hall)) == diary.page((hall, room, day))
        expect real.bumped_from(lane(letter, day, hall)) == diary.crossed_out((hall, room, day))
      }
    }
  }

  for id, entry in diary.entries {
    expect real.standing(id) == diary.standing(id)
    expect Set.of(real.ahead_of(id)) == diary.ahead_of(id)
    expect Set.of(real.owed_first(id, real.holds[id].booking))
      == Set.of(diary.owed_first(id, entry.cells))
  }
}
