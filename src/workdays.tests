// Generated days of work in the office, each of which is checked against the paper.
import system { FakeDisk }
import ./office { Action, DaysAhead, Office }
import ./office_checks { act_and_check, check_file, check_screens, undo_all_and_check }
import ./samples { EventNumber, Operation, Wanted }

with Fs, Disk, FileInfo, FileControl = FakeDisk.new()

test "the keys and the screens agree with the work on paper" (
  opening: [(EventNumber, Wanted); 6],
  actions: [Action; 36],
) {
  var office = Office.new(opening)
  act_and_check(edit office, actions)
  check_screens(edit office)
  undo_all_and_check(edit office)
}

// A run of any actions seldom gets lines this long, or several holds open again at once.
test "trades and a fallen sale in a crowded hall agree with the work on paper" (
  opening: [Wanted; 6],
  trades: [(u8, u8); 6],
  sale: u8,
  comebacks: [u8; 3],
) {
  var office = Office.crowded(opening)
  for (hold, choice) in trades { office.act(:ladder(:trade(hold, choice))) }
  office.act(:sell(sale))
  office.act(:lose_sale(0))
  check_screens(edit office)
  for choice in comebacks { office.act(:put_back(choice)) }
  check_file(office)
}

// A run of any actions seldom gets as far as a lapse.
test "challenges in a crowded hall agree with the work on paper" (
  opening: [Wanted; 5],
  rounds: [(u8, DaysAhead, [u8; 3], Action, Action); 4],
) {
  var office = Office.crowded(opening)
  for (challenger, days, calls, early, late) in rounds {
    phoning = calls.map(choice => Action.phone(choice))
    act_and_check(edit office, [Action.challenge(challenger, days)] + phoning)
    act_and_check(edit office, [early, :next_day, late, :lapse(challenger)])
  }

  check_screens(edit office)
  undo_all_and_check(edit office)
}

// A run of any actions seldom clears a challenger or a sale from under a hold that stays.
test "clearing a crowded hall agrees with the work on paper" (
  opening: [(EventNumber, Wanted); 7],
  rounds: [(u8, Bool, [u8; 3], Action, DaysAhead); 3],
) {
  var office = Office.new(opening)
  for (choice, is_sale, calls, other, days) in rounds {
    office.act(if is_sale { :sell(choice) } else { :challenge(choice, 1) })
    for call in calls { office.act(:phone(call)) }
    office.act(other)
    office.act(:clear_out(days))
    check_file(office)
  }

  check_screens(edit office)
  undo_all_and_check(edit office)
}

// A run of any actions seldom clears an event from in front of a client who is up to date.
test "clearing in front of returning clients agrees with the work on paper" (
  opening: [(Wanted, Bool); 5],
  before_calls: [Action; 2],
  is_sale: Bool,
  calls: [u8; 4],
  days: DaysAhead,
) {
  var office = Office.new([])
  for at, (wanted, returns) in opening {
    early = Wanted {
      ..wanted,
      hall_choice: 0,
      opens: 1,
      days: if at == 0 { 1 } else { wanted.days },
    }

    office.act(:ladder(:place(at + 1, early)))
    if returns and at > 0 {
      office.act(:ladder(:place(at + 1, Wanted { ..wanted, opens: 5, setup_days: 0 })))
    }
  }

  office.act(if is_sale { :ladder(:confirm(1)) } else { :challenge(calls[0], 1) })
  for action in before_calls { office.act(action) }
  for call in calls { office.act(:phone(call)) }
  office.act(:clear_out(max(days, 1)))
  check_file(office)
  check_screens(edit office)
  office.undo()
  check_file(office)
}

type Undos = Int where 1 <= it <= 6

// A run of any actions seldom undoes a tick, and then brings its hold back to where it has been.
test "changes that are told, undone and made again agree with the work on paper" (
  opening: [Wanted; 4],
  rounds: [([(Operation, u8); 2], Bool, Undos, Action); 3],
) {
  var office = Office.crowded(opening)
  for (operations, has_challenge, undos, other) in rounds {
    var actions: List<Action> = if has_challenge { [:challenge(operations[0].1, 1)] } else { [] }
    for (operation, call) in operations { actions.extend([:ladder(operation), :phone(call)]) }
    actions.grow_by(undos, :undo)
    actions.extend([:ladder(operations[0].0), :withdraw(0), other])
    act_and_check(edit office, actions)
  }

  check_screens(edit office)
}
