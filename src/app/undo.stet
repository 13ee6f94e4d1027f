// Going back to the books from before the last changes.
part of app

// Each step keeps a whole book in memory.
const max_undo_steps = 100

// A change that was made, and the book as it was before. `told` has the calls that were ticked off
// by this step, or by later ones that have been undone.
type UndoStep { description: Text, before: Frozen<Book>, told: List<Told> }

// Undo can't take back a phone call, so a step also keeps what its ticks said.
fn App.keep_for_undo(edit self, description: Str, before: Frozen<Book>, changes: [Change]) {
  told = changes.flat_map(change => if change is :tick_off(event, _) {
    before.news_for(event)
  } else {
    []
  })

  @history.push(UndoStep { description, before, told })
  if @history.size > max_undo_steps { _ = @history.remove(0) }
}

pub fn App.undo(edit self) {
  claim if @message is some(:done(_)) {
    (old @history).last() is some(step)
      and restores(step.before.value, step.told, @book.value)
      and last BookFile.save(_, saved) returned _
      and identical(saved, @book.value)
  }

  step = @history.last() else return @complain("There's nothing to undo.")
  earlier = step.before.restored(step.told) catch _ {
    return @complain("Can't undo any further, as a call to make names that hall's rooms.")
  }

  @save(Frozen.of(earlier)) catch refused { return @complain(refused.message) }
  _ = @history.pop()

  // A tick may be undone just to reach the change before it, so the call may really have been made.
  if edit @history.last() is some(previous) { previous.told.extend(step.told) }
  @message = :done("Undone: {step.description}")
}
