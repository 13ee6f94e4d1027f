// The ladder beside a paper diary.
import ./diary { Diary, Entry, cells_of, expect_agreement }
import ./ladder { EventId, HoldId, Ladder }
import ./samples { EventNumber, Operation, Wanted, pick }

fn operate(edit real: Ladder, edit diary: Diary, operation: Operation) {
  ids = diary.entries.keys()
  match operation {
    :place(event, wanted) | :place_more(event, wanted) => {
      placed = some(real.place(EventId(event), wanted.booking())) catch _ { none }
      entry = Entry { event, cells: cells_of(wanted) }
      expect diary.write(placed else HoldId(0), entry) == (placed is not none)
    }
    :move(choice, wanted) => if pick(ids, choice) is some(id) {
      is_moved = {
        real.move(id, wanted.booking())
        true
      } catch _ {
        false
      }

      expect diary.write(id, Entry { ..diary.entries[id], cells: cells_of(wanted) }) == is_moved
    }
    :trade(one, other) => if pick(ids, one) is some(rising) and pick(ids, other) is some(falling) {
      real.trade_places(rising, falling)
      diary.trade(rising, falling)
    }
    :confirm(event) => {
      is_confirmed = {
        real.confirm(EventId(event))
        true
      } catch _ {
        false
      }

      expect diary.confirm(event) == is_confirmed
    }
    :release(event) => {
      real.release(EventId(event))
      for id in diary.of_event(event) { diary.erase(id) }
    }
    :release_hold(choice) => if pick(ids, choice) is some(id) {
      real.release_hold(id)
      diary.erase(id)
    }
  }
}

test "the ladder agrees with a paper diary" (
  opening: [(EventNumber, Wanted); 8],
  operations: List<Operation>,
) {
  var real = Ladder.new(), diary = Diary {}
  for operation in opening.map(((event, wanted)) => Operation.place(event, wanted)) + operations {
    operate(edit real, edit diary, operation)
    expect_agreement(real, diary)
  }
}
