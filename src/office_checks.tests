// The file, the call list and the screens all have to agree with the office's paper.
import extra/term_ui as ui
import ./calls { Position }
import ./desk { escape, saved }
import ./diary { expect_agreement }
import ./floor { Day }
import ./office { Action, Office, badge, names_after }
import ./paper { News, name }

pub fn act_and_check(edit office: Office, actions: [Action]) {
  for action in actions {
    office.act(action)
    check_file(office)
  }
}

pub fn undo_all_and_check(edit office: Office) {
  while not office.past.is_empty() {
    office.undo()
    check_file(office)
  }
}

pub fn check_file(office: Office) {
  paper = office.paper
  book = saved()
  expect book == office.desk.state.book.value
  expect_agreement(book.ladder, paper.diary)

  untold = paper.events().flat_map(event => paper.untold(event))
  expect book.calls.believed.keys().sorted() == untold.sorted()
  expect book.calls.believed.all((id, heard) => as_news(heard) == paper.told[id])

  expect book.calls.releases.map(release => release.id).sorted() == paper.released.keys().sorted()
  for release in book.calls.releases {
    expect book.events[release.event].name == name(paper.released[release.id])
    expect as_news(release.heard) == paper.told[release.id]
    missed = if release.departure is :lapsed(deadline) { some(deadline) } else { none }
    expect missed == (paper.missed.get(release.id) else none)
  }

  expect book.ladder.challenges.map((event, day) => (book.events[event].name, day)).sorted()
    == paper.challenges.map((event, day) => (name(event), day)).sorted()
  for id, _ in paper.diary.entries {
    expect book.ladder.deadline(id) == paper.deadline(id)
    expect book.calls.told_in_time(book.ladder, id) == paper.is_told_in_time(id)
  }
}

fn as_news(heard: Position) -> News {
  News {
    booking: heard.booking,
    standing: heard.standing,
    is_released: heard.departure is not none,
    is_cleared: heard.departure is some(:cleared),
    deadline: heard.deadline,
  }
}

pub fn check_screens(edit office: Office) {
  paper = office.paper
  office.desk.session.resize((100, 100))
  calendar = office.desk.press("1g1969-12-31\r")
  for event in paper.events() {
    marks = paper.diary.of_event(event).map(id => badge(paper.diary.standing(id)).0)
    for mark in ["■", "★", "○", "×"] {
      expect calendar.contains("{mark}{name(event)}") == marks.has(mark)
    }

    is_marked = ["★", "○"].any(mark => calendar.contains("!{mark}{name(event)}"))
    expect is_marked == paper.diary.of_event(event).any(id => paper.deadline(id) is not none)
    check_event(edit office, event)
  }

  for event, deadline in paper.challenges { check_challenge(edit office, event, deadline) }

  for event in paper.to_call() { check_call(edit office, event) }
}

fn check_event(edit office: Office, event: Int) {
  paper = office.paper
  office.find_in_list("3", event)
  row = ui.highlighted_text(office.desk.frame())
  (mark, standing) = badge(paper.worst_standing(event))
  expect row.contains("{mark} {standing}")

  sheet = office.desk.press("i")
  office.desk.press(escape)
  expect names_after("Offer it first to", sheet) == paper.first_offers(paper.diary.of_event(event))
  for other in paper.events().filter(each => each != event).map(name) {
    times = paper.rivals(event).count(rival => rival == other)
    expect row.contains(other) == (times > 0)
    expect sheet.count("behind {other}") + sheet.count("sold to {other}") == times
  }
}

fn check_challenge(edit office: Office, event: Int, deadline: Day) {
  paper = office.paper
  office.find_in_list("5", event)
  item = ui.highlighted_text(office.desk.frame())
  ahead = paper.ahead_of(event)
  expect names_after("! ", item) == ahead.map(id => name(paper.diary.entries[id].event)).sorted()
  expect item.count(": told in time") == ahead.count(id => paper.is_told_in_time(id))
  expect item.contains(": won") == ahead.is_empty()
  expect item.contains(": overdue") == (not ahead.is_empty() and deadline < office.desk.today)
}

fn check_call(edit office: Office, event: Int) {
  paper = office.paper
  office.find_in_list("2", event)
  call = ui.highlighted_text(office.desk.frame())
  marks = paper.untold(event).map(id => badge(paper.diary.standing(id)).0)
  for mark in ["■", "★", "○", "×"] { expect call.count(mark) == marks.count(each => each == mark) }
  expect names_after("Offer it first to", call) == paper.first_offers(paper.untold(event))
  farewells = paper.released_of(event).map(id => {
    fate = if paper.cleared.has(id) { "Over and cleared" } else { "Released" }
    "{fate} (was {badge(paper.told[id].standing).1})."
  })

  expect office.desk.selected_lines()
      .filter(line => line.starts_with("Released") or line.starts_with("Over"))
      .sorted()
    == farewells.sorted()
  beliefs = paper.untold(event).flat_map(id => paper.beliefs(id))
  expect not call.contains("(was released)")
    or beliefs.any(news => news.is_released and not news.is_cleared)
  expect not call.contains("(was over and cleared)") or beliefs.any(news => news.is_cleared)
  expect call.count("Moved from") == paper.untold(event)
    .count(id => paper.beliefs(id).any(news => news.booking != paper.bookings[id]))
  expect call.count("Still ") == paper.untold(event).count(id => {
    paper.beliefs(id)
      .all(news => news.standing == paper.diary.standing(id) and not news.is_released)
  })

  on_notice = paper.untold(event).filter(id => paper.deadline(id) is not none)
  expect call.count("Challenged: sign or release") == on_notice.size
  expect call.count("must challenge") == on_notice.count(id => paper.diary.standing(id) != :first)
  expect call.count("No longer challenged") == paper.untold(event)
    .count(id => paper.beliefs(id).any(news => news.deadline is not none) and not on_notice.has(id))
  expect call.count("Missed the deadline")
    == paper.released_of(event).count(id => paper.missed.has(id))
  expect call.contains("isn't first yet")
    == (marks.has("★") and paper.worst_standing(event) is not :first)
}
