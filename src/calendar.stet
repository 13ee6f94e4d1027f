// Draws the ladder: days across, and down the side each room with a row for each rank.
import unicode
import extra/tui { Frame, Style }
import ./book { Book }
import ./cursor { Cursor }
import ./floor { Booking, Day, HallId, Lane, Room, earliest_day, latest_day }
import ./ladder { HoldId, Ladder, Standing }
import ./look
import ./words

const label_width = 8
const day_width = 6
const header_rows = 2

// Where the window is. It moves only as far as it has to, to keep the cursor in view.
pub data Scroll { first_day: Day, top_row: Size = 0 }

// One rank of one room, with the hold that has it on each day.
data Rung { hall: HallId, room: Room, rank: Size, is_bumped: Bool, holds: List<HoldId?> }

// What a hold's bars show. It's worked out once for each frame.
data Marks { standing: Standing, is_on_notice: Bool }

type Row = heading(HallId) | rung(Rung)

// The lanes of a `refused` booking are crossed out.
pub fn draw(
  edit frame: Frame,
  edit scroll: Scroll,
  book: Book,
  cursor: Cursor,
  today: Day,
  refused: Booking? = none,
) {
  lane = cursor.lane(book) else return
  day_count = (frame.columns - label_width) / day_width
  row_count = frame.rows - header_rows
  if day_count < 1 or row_count < 1 { return }

  scroll.first_day =
    Day(keep_in_view(scroll.first_day, day_count, cursor.day, earliest_day, latest_day))
  days = List.filled_by(day_count, at => Day(scroll.first_day + at))
  rows = rows_for(book, days)
  selected = cursor.hold(book)
  cursor_column = cursor.day - scroll.first_day
  cursor_row = rows.find_where(row => {
    row is :rung(rung)
      and (rung.hall, rung.room) == (lane.hall, lane.room)
      and rung.holds[cursor_column] == selected
  }) else panic("every hold in a lane has a rung")

  scroll.top_row =
    keep_in_view(scroll.top_row, row_count, cursor_row, 0, max(rows.size, row_count) - 1)

  draw_days(edit frame, days, cursor.day, today)
  var marks = Map<HoldId, Marks>()
  for at, row in rows[scroll.top_row..].first_items(row_count) {
    y = header_rows + at
    match row {
      :heading(hall) => frame.put(0, y, book.halls[hall].name, look.strong)
      :rung(rung) => {
        is_current = scroll.top_row + at == cursor_row
        draw_label(edit frame, y, book, rung, at == 0, is_current)
        draw_bars(edit frame, y, book, rung, days, selected, edit marks)
        if is_current and selected is none {
          frame.put(column_of(cursor_column), y, "  +  ", Style { reverse: true })
        }

        if refused is some(booking) { cross_out(edit frame, y, rung, days, booking) }
      }
    }
  }

  if scroll.top_row > 0 { frame.put(0, 1, "↑ more", look.muted) }
  if scroll.top_row + row_count < rows.size {
    frame.put(frame.columns - 1, frame.rows - 1, "↓", look.strong)
  }
}

// Returns where a window should start, so that it shows `wanted` and its neighbors if there's room.
fn keep_in_view(start: Int, size: Int, wanted: Int, low: Int, high: Int) -> Int {
  margin = min(2, (size - 1) / 2)
  start.clamp(wanted + margin + 1 - size, wanted - margin).clamp(low, high + 1 - size)
}

fn column_of(day_index: Int) -> Int { label_width + day_index * day_width }

fn rows_for(book: Book, days: [Day]) -> List<Row> {
  nearby = book.ladder.during(days[0], days[days.size - 1])
  var rows = List<Row>()
  for hall, details in book.halls {
    rows.push(:heading(hall))
    for room in 0..details.rooms { rows.append(rungs_for(nearby, hall, room, days)) }
  }

  rows
}

fn rungs_for(ladder: Ladder, hall: HallId, room: Room, days: [Day]) -> List<Row> {
  var rows = List<Row>()
  for is_bumped in [false, true] {
    lines = days.map(day => {
      lane = Lane { hall, room, day }
      if is_bumped { ladder.bumped_from(lane) } else { ladder.line(lane) }
    })

    // A room that nobody holds still has a row, for the cursor.
    var depth = if is_bumped { 0 } else { 1 }
    for line in lines { depth = max(depth, line.size) }
    for at in 0..depth {
      rows.push(:rung(Rung {
        hall,
        room,
        rank: at + 1,
        is_bumped,
        holds: lines.map(line => line.get(at)),
      }))
    }
  }

  rows
}

fn draw_days(edit frame: Frame, days: [Day], current: Day, today: Day) {
  for at, day in days {
    // The first month's name is left out if the next one's would run into it.
    starts_month = words.day("%-d", day) == "1"
    is_crowded = days.get(at + 1) is some(next) and words.day("%-d", next) == "1"
    if starts_month or (at == 0 and not is_crowded) {
      frame.put(column_of(at), 0, words.day("%b %Y", day), look.strong)
    }

    weekday = words.day("%a", day)
    style = Style {
      reverse: day == current,
      underline: day == today,
      dim: weekday.starts_with("S"),
    }

    frame.put(column_of(at), 1, "{weekday[..2]} {words.day("%-d", day)}", style)
  }
}

fn draw_label(edit frame: Frame, y: Int, book: Book, rung: Rung, is_top: Bool, is_current: Bool) {
  starts_room = rung.rank == 1 and not rung.is_bumped
  if book.halls[rung.hall].rooms > 1 and (starts_room or is_top) {
    frame.put(1, y, words.letter(rung.room), look.strong)
  }

  rank = if rung.is_bumped { "out" } else { words.ordinal(rung.rank) }
  frame.put(3, y, rank, if is_current { Style { reverse: true } } else { look.muted })
  if is_current { frame.put(0, y, "›", look.strong) }
}

fn cross_out(edit frame: Frame, y: Int, rung: Rung, days: [Day], booking: Booking) {
  if rung.rank > 1 or rung.is_bumped { return }
  for at, day in days {
    if booking.covers(Lane { hall: rung.hall, room: rung.room, day }) {
      frame.put(column_of(at), y, "×".repeat(day_width), Style { ..look.warning, reverse: true })
    }
  }
}

fn draw_bars(
  edit frame: Frame,
  y: Int,
  book: Book,
  rung: Rung,
  days: [Day],
  selected: HoldId?,
  edit marks: Map<HoldId, Marks>,
) {
  var start = 0
  for at, occupant in rung.holds {
    if occupant is none { frame.put(column_of(at) + 2, y, "·", look.muted) }
    if at + 1 < days.size and rung.holds[at + 1] == occupant { continue }
    if occupant is some(id) {
      Marks { standing, is_on_notice } = marks.get_or_insert_by(id, () => Marks {
        standing: book.ladder.standing(id),
        is_on_notice: book.ladder.deadline(id) is not none,
      })

      kind = look.of(standing)
      notice = if is_on_notice { look.notice_mark } else { "" }
      bar_days = days[start..at + 1]
      setup_days = bar_days.count(day => day < book.hold(id).booking.dates.opens)
      text = bar("{notice}{kind.mark}{book.event_of(id).name}", kind, bar_days.size, setup_days)
      frame.put(column_of(start), y, text, Style {
        color: kind.color,
        reverse: occupant == selected,
      })
    }

    start = at + 1
  }
}

// The setup days are shaded. The label follows them, unless they're all that there is to draw.
fn bar(label: Str, kind: look.Look, days: Int, setup_days: Int) -> Text {
  width = days * day_width - 1
  (shaded, fill) = if setup_days == days { (1, '░') } else { (setup_days * day_width, kind.fill) }
  title = unicode.truncate(label, width - shaded)
  spaced = if unicode.display_width(title) < width - shaded { "{title} " } else { title }
  "░".repeat(shaded) + unicode.pad_end(spaced, width - shaded, fill)
}
