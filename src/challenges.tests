// Challenges at the keys. Each test starts from the sample, filled on 7 January 2027.
import system { FakeDisk }
import ./desk {
  Desk, clear, down, escape, home, january_7, names_to_call, open_on, page_down, sample, saved, up,
}
import ./ladder { Standing }

with Fs, Disk, FileInfo, FileControl = FakeDisk.new()

// Selects an event in the list of events.
fn find(name: Str) -> Text { "3{escape}/{name}\r" }

// The deadline is a day of January 2027.
fn challenge(edit desk: Desk, name: Str, deadline: Int) {
  desk.press("{find(name)}h{clear}2027-01-{deadline.zero_pad(2)}\r")
  expect desk.is_asking()
  desk.press("y")
}

fn wedding_challenges() -> Desk {
  var desk = sample()
  challenge(edit desk, "Wedding", 8)
  desk
}

fn call_to(edit desk: Desk, name: Str) -> ignorable List<Text> {
  row = names_to_call().find_where(each => each.contains(name)) else panic("{name} needs no call")
  desk.press("2{home}{down.repeat(row)}")
  desk.selected_lines()
}

fn tick_off(edit desk: Desk, name: Str) {
  call_to(edit desk, name)
  desk.press(" ")
}

test "a challenge asks for a deadline, names those ahead, and lists them to call" {
  var desk = sample()
  before = saved()
  expect desk.press("{find("Wedding")}{each("", "\r")}h").contains("2027-01-10")
  question = desk.press("{clear}2027-01-08\r")
  expect question.contains("Dental Congress in Ballroom B-C, 10–11 Jan 2027")
  expect question.contains("Chess Open in Ballroom C, 10–11 Jan 2027")
  expect question.count("Challenged: sign or release by 8 Jan 2027.") == 2
  desk.press("n")
  expect saved() == before

  desk.press("h{clear}2027-01-08\ry")
  expect names_to_call() == ["Dental Congress", "Chess Open"] and desk.state.tab is :calls
  for (name, heading, floor) in [
    ("Dental", "Dental Congress · Tom Okafor · 555-0102", "Ballroom A-C, 9–11 Jan 2027 + 1 setup"),
    ("Chess", "Chess Open · Mira Levin · 555-0103", "Ballroom C, 10–12 Jan 2027"),
  ] {
    expect call_to(edit desk, name) == [
      heading,
      "○ Still 2nd in line.",
      floor,
      "Challenged: sign or release by 8 Jan 2027.",
      "To sign, they must challenge those ahead.",
    ]
  }

  expect saved().ladder.holds == before.ladder.holds
}

test "h is refused on an event that isn't behind anyone" {
  var desk = wedding_challenges()
  expect desk.press("{find(each("Gala", "Boat"))}h").contains("nobody is ahead of that event")
  expect desk.state.dialog is none
}

test "a deadline has to be a date, and today or later" {
  var desk = sample()
  desk.press("{find("Wedding")}h")
  expect desk.press("{clear}2027-01-06\r").contains("has to be today or later")
  expect desk.press("{clear}2027-02-30\r").contains("Write the date as")
  expect not desk.is_asking()

  // Midnight passes while the question is open.
  desk.press("{clear}2027-01-07\r")
  desk.today += 1
  expect desk.press("y").contains("has to be today or later")
    and saved().ladder.challenges.is_empty()
}

test "a client who may have heard of a challenge is told when it's undone" {
  var desk = wedding_challenges()
  tick_off(edit desk, "Dental")
  desk.press("uu")
  expect saved().ladder.challenges.is_empty() and names_to_call() == ["Dental Congress"]
  expect call_to(edit desk, "Dental").last() == "No longer challenged."
}

test "a sale that bumps a hold on notice leaves the other's call on top" {
  var desk = wedding_challenges()
  desk.press("{find("Gala")}cy")
  expect names_to_call() == ["Chess Open", "Hospital Gala", "Dental Congress", "Park Wedding"]
  expect call_to(edit desk, "Chess")[1..] == [
    "★ Now first in line (was 2nd in line).",
    "Ballroom C, 10–12 Jan 2027",
    "Challenged: sign or release by 8 Jan 2027.",
  ]
  expect call_to(edit desk, "Dental")[1..]
    == ["× Bumped: the space is sold. Offer another.", "Ballroom A-C, 9–11 Jan 2027 + 1 setup"]
  expect desk.press("{find("Dental")}h").contains("Can't challenge: its hold on Ballroom A-C")
}

test "the ladder marks the holds on notice, and no others" {
  var desk = wedding_challenges()
  desk.session.resize((100, 40))
  (ballroom, some(others)) =
    desk.press("1").cut_text("Exhibit Hall") else panic("it shows both halls")
  expect ballroom.contains("!○Dental") and ballroom.contains("!○Ch")
  expect ballroom.count("!") == ballroom.count("!○De") + ballroom.count("!○Ch")
  expect others.contains("★Dental") and not others.contains("!")
}

test "a sheet gives a hold's deadline and its challengers, and the event's own challenge" {
  var desk = wedding_challenges()
  challenge(edit desk, "Chess", 7)
  congress = desk.press("{find("Dental")}i")
  expect congress.count("On notice") == 1 and congress.contains("sign or release by 7 Jan 2027.")
  expect congress.contains("challenged by Park Wedding, with a deadline of 8 Jan 2027")
  expect congress.contains("challenged by Chess Open, with a deadline of 7 Jan 2027")
  expect not congress.contains("Its own")

  chess = desk.press("{escape}{find("Chess")}i")
  expect chess.contains("Its own challenge has a deadline of 7 Jan 2027.")
  expect chess.contains("sign or release by 8 Jan 2027.") and chess.count("challenged by") == 1
}

fn told_in_time() -> List<Text> {
  book = saved()
  ids = book.ladder.holds.keys().filter(id => book.calls.told_in_time(book.ladder, id))
  ids.map(id => book.event_of(id).name)
}

test "an undone tick never makes a client told in time" {
  var desk = wedding_challenges()
  tick_off(edit desk, "Dental")
  expect told_in_time() == ["Dental Congress"]
  desk.press("u")
  expect told_in_time().is_empty()
  desk.press("u")
  challenge(edit desk, "Wedding", 8)
  expect told_in_time().is_empty()
}

test "a client who may have heard another deadline is no longer told in time" {
  var desk = wedding_challenges()
  tick_off(edit desk, "Dental")
  challenge(edit desk, "Wedding", 12)
  tick_off(edit desk, "Dental")
  desk.press("u")
  if each(true, false) { desk.press("u") } else { challenge(edit desk, "Wedding", 8) }
  expect saved().ladder.challenges.values() == [january_7 + 1] and told_in_time().is_empty()
}

test "undoing a call that only repeated the deadline leaves its client told in time" {
  var desk = wedding_challenges()
  tick_off(edit desk, "Dental")
  desk.press("{find("Gala")}ry")
  tick_off(edit desk, "Dental")
  desk.press("uu")
  expect told_in_time() == ["Dental Congress"]
}

test "a deadline that was heard only in an undone tick is listed when it's set again" {
  var desk = wedding_challenges()
  tick_off(edit desk, "Dental")
  desk.press("uu")
  challenge(edit desk, "Wedding", 8)
  expect call_to(edit desk, "Dental").has("Challenged: sign or release by 8 Jan 2027.")
  desk.press(" ")
  expect told_in_time() == ["Dental Congress"]
}

test "the list has each challenge by deadline, with the holds ahead and who was told" {
  var desk = wedding_challenges()
  tick_off(edit desk, "Dental")
  challenge(edit desk, "Job", 9)
  desk.press("5")
  expect desk.selected_lines() == [
    "Park Wedding · Jo Park · 555-0104",
    "Deadline 8 Jan 2027: 1 day left",
    "! Dental Congress · Tom Okafor · 555-0102",
    "Ballroom A-C, 9–11 Jan 2027 + 1 setup",
    "Ahead in Ballroom B-C, 10–11 Jan 2027",
    "Has until 8 Jan 2027: told in time",
    "! Chess Open · Mira Levin · 555-0103",
    "Ballroom C, 10–12 Jan 2027",
    "Ahead in Ballroom C, 10–11 Jan 2027",
    "Has until 8 Jan 2027: not told in time",
  ]
  desk.press(down)
  expect desk.selected_lines()[..2]
    == ["Job Fair · Ada Novak · 555-0106", "Deadline 9 Jan 2027: 2 days left"]

  // The same challenge stays selected when its new deadline moves it up.
  expect desk.press("h{clear}2027-01-07\r").contains("Change Job Fair's deadline to 7 Jan 2027?")
  screen = desk.press("y5")
  expect screen.lines()[2].contains("Job Fair") and desk.selected_lines()[1].ends_with("due today")
  expect desk.press("\r").contains("○ 2nd in line  Exhibit Hall A-B")
}

test "i shows all of a challenge that's taller than the screen" {
  var desk = wedding_challenges()
  desk.session.resize((80, 10))
  expect not desk.press("5").contains("Ballroom C, 10–12 Jan")
  expect desk.press("i{page_down}").contains("Ballroom C, 10–12 Jan")
}

test "the tabs fit 80 columns, and count overdue challenges once midnight passes" {
  var desk = wedding_challenges()
  desk.today += 1
  expect desk.press("5").contains("due today") and not desk.screen().contains("Challenges (")
  desk.today += 1
  expect desk.screen().contains("8 Jan 2027: overdue")
  expect desk.screen().lines()[0].words().list().join(" ")
    == "1 Ladder 2 Calls (2) 3 Events 4 Halls 5 Challenges (1) ? help q quit"
  desk.session.resize((100, 24))
  expect desk.screen().starts_with(" Hold Ladder   1 Ladder")
}

test "a challenge can be withdrawn, or won by a move" {
  var desk = sample()
  challenge(edit desk, "Job", 7)
  expect names_to_call() == ["Dental Congress"]
  expect call_to(edit desk, "Dental")[1..] == [
    "★ Still first in line.",
    "Exhibit Hall A, 9–11 Jan 2027 + 1 setup",
    "Challenged: sign or release by 7 Jan 2027.",
    "The event isn't first yet for all of its other space.",
  ]
  expect desk.press("5w").contains("Withdraw Job Fair's challenge?")
  expect desk.press("n").contains("due today")
  expect desk.press("wy").contains("No challenges.") and names_to_call().is_empty()

  challenge(edit desk, "Job", 7)
  tick_off(edit desk, "Dental")
  desk.press("5\re\t\t\t\t{clear}B\r")
  expect desk.press("5").contains("7 Jan 2027: won")
  expect call_to(edit desk, "Dental")[3] == "No longer challenged."
}

test "c confirms the challenger who is selected" {
  var desk = wedding_challenges()
  challenge(edit desk, "Job", 9)
  desk.press("{find("Job")}\re\t\t\t\t{clear}B\r5{home}{down}")
  expect desk.selected_lines() == ["Job Fair · Ada Novak · 555-0106", "Deadline 9 Jan 2027: won"]
  expect desk.press("c").contains("Confirm Job Fair?")
  expect desk.press("y").contains("Confirmed Job Fair.") and standings("Job") == [:confirmed]
  book = saved()
  expect book.challengers().map(event => book.events[event].name) == ["Park Wedding"]
}

test "a colleague sees a challenge, and stays on theirs when another comes before it" {
  var mine = wedding_challenges(), theirs = open_on(7)
  theirs.press("5")
  challenge(edit mine, "Job", 7)
  expect theirs.catch_up().contains("Job Fair")
  expect theirs.press("w").contains("Withdraw Park Wedding's challenge?")

  // Both act at once, and the second is refused.
  challenge(edit mine, "Wedding", 9)
  expect theirs.press("y").contains("Not saved") and saved() == mine.state.book.value
}

fn tick_off_all(edit desk: Desk) { desk.press("2" + " ".repeat(names_to_call().size)) }

fn standings(name: Str) -> List<Standing> {
  book = saved()
  book.events_matching(name)
    .flat_map(event => book.holds_of(event))
    .map(id => book.ladder.standing(id))
}

test "those who were told in time lapse once the deadline has passed, in one step" {
  var desk = wedding_challenges()
  tick_off_all(edit desk)
  before = saved()
  desk = open_on(8)
  refusal = desk.press("5l")
  expect refusal.contains("due today")
    and refusal.contains("the deadline of 8 Jan 2027 hasn't passed")

  desk = open_on(9)
  screen = desk.press("5")
  expect screen.contains("overdue") and screen.contains("Challenges (1)")
  question = desk.press("l")
  expect question.contains("These go:") and not question.contains("These stay:")
  expect question.contains("Dental Congress: Ballroom A-C")
    and question.contains("Chess Open: Ballroom C")
  expect question.count("Missed the deadline") == 2 and saved() == before

  desk.press("y")
  expect standings("Chess").is_empty() and standings("Dental") == [:first]
  expect names_to_call() == ["Dental Congress", "Park Wedding", "Chess Open"]
  for (name, client) in [("Dental", "Tom Okafor"), ("Chess", "Mira Levin")] {
    call = call_to(edit desk, name)
    expect call.size == 4 and call[0].contains(client)
    expect call[1] == "Released (was 2nd in line)."
      and call[3] == "Missed the deadline of 8 Jan 2027."
  }

  expect call_to(edit desk, "Wedding")[1] == "★ Now first in line (was 3rd in line)."
  won = desk.press("5l")
  expect won.contains(": won")
    and not won.contains("Challenges (")
    and won.contains("nobody is ahead")

  desk.press("u")
  expect saved() == before and names_to_call().is_empty()
  expect desk.press("5ly5cy5").contains("No challenges.") and standings("Wedding") == [:confirmed]
}

test "a client who was told too late stays, until they miss a new deadline" {
  var desk = wedding_challenges()
  tick_off(edit desk, "Dental")
  desk = open_on(9)
  tick_off(edit desk, "Chess")
  expect desk.press("5l").contains("Chess Open wasn't told in time: Ballroom C")
  desk.press("y")
  expect standings("Dental") == [:first] and standings("Chess") == [:first]
  expect standings("Wedding") == [:behind(2)]
  expect desk.press("5l").contains("nobody who is ahead was told in time")

  desk.press("h{clear}2027-01-09\ry")
  expect call_to(edit desk, "Chess").has("Challenged: sign or release by 9 Jan 2027.")
  desk.press(" ")
  desk = open_on(10)
  desk.press("5ly")
  expect standings("Chess").is_empty()
}

test "a client with a challenge of their own stays, and may sign first" {
  var desk = wedding_challenges()
  tick_off_all(edit desk)
  challenge(edit desk, "Chess", 7)
  expect names_to_call() == ["Dental Congress"]
  expect call_to(edit desk, "Dental").has("Challenged: sign or release by 7 Jan 2027.")
  desk.press(" ")

  desk = open_on(9)
  expect desk.press("5{down}l").contains("Chess Open has a challenge of its own: Ballroom C")
  desk.press("y")
  expect standings("Dental") == [:first] and standings("Chess") == [:first]
  expect call_to(edit desk, "Dental").has("Missed the deadline of 7 Jan 2027.")
  expect desk.press("5l").contains("each event ahead has a challenge of its own")
  desk.press(up)
  expect desk.selected_lines() == ["Chess Open · Mira Levin · 555-0103", "Deadline 7 Jan 2027: won"]
  expect desk.press("cy5").contains("No challenges.") and standings("Wedding") == [:bumped]
}

test "a hold that gets ahead after the deadline is on notice, but doesn't lapse" {
  var desk = sample()
  challenge(edit desk, "Chess", 8)
  tick_off(edit desk, "Dental")
  desk = open_on(9)
  expect desk.press("g2027-01-10\r{down.repeat(5)}+")
    .contains("Park Wedding went ahead of Chess Open.")
  expect call_to(edit desk, "Wedding").has("Challenged: sign or release by 8 Jan 2027.")
  tick_off_all(edit desk)
  expect desk.press("5l").contains("Park Wedding wasn't told in time")
  desk.press("y")
  expect standings("Dental") == [:first]
  expect standings("Wedding") == [:first] and standings("Chess") == [:behind(2)]
}

test "nobody lapses by a tick that was undone" {
  var desk = wedding_challenges()
  tick_off(edit desk, "Dental")
  desk.press("u")
  desk = open_on(9)
  expect desk.press("5l").contains("nobody who is ahead was told in time") and not desk.is_asking()
}

// Returns the keys that fill in a form from its Hall on, for Ballroom A on a day of March 2027.
fn in_march(day: Int) -> Text {
  "{clear}Ballroom\t{clear}A\t{clear}2027-03-{day.zero_pad(2)}\t{clear}1\t{clear}0\r"
}

test "a deadline is at the top of a call that's taller than the screen" {
  var desk = sample()
  desk.press("nTenant\t\t\t{in_march(1)}")
  for day in 2..=14 { desk.press("a{in_march(day)}") }
  desk.press("cy1a{in_march(20)}nRival\t\t\t{in_march(20)}h\ry")
  expect call_to(edit desk, "Tenant")[..4] == [
    "Tenant",
    "★ Still first in line.",
    "Ballroom A, 20 Mar 2027",
    "Challenged: sign or release by 10 Jan 2027.",
  ]

  // It's so when the selection comes down to it, too.
  challenge(edit desk, "Job", 8)
  expect call_to(edit desk, "Tenant").has("Challenged: sign or release by 10 Jan 2027.")

  desk.session.resize((80, 60))
  dates = call_to(edit desk, "Tenant").filter(line => line.starts_with("Ballroom"))
  expect dates[1..] == List.filled_by(14, at => "Ballroom A, {at + 1} Mar 2027")
}
