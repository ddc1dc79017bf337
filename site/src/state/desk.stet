// What's on the baker's desk: the day as it's saved, and the way back through her changes.
import storage
import extra/undo
import ../rules/day { Day, Edit }
import ../rules/sample
import ../working/sheet { Sheet }

var history = undo.History<Day>.new()

// Undo mustn't erase what another tab has written.
live saved = storage.slot(
  "day",
  Day { book: sample.bakery() },
  from_text: Day.read,
  on.outside_change: @history.clear(),
)

pub live book = @saved.value.book
pub live sheet = Sheet(@book, @saved.value.weighings)
pub live can_undo = @history.can_undo()
pub live can_redo = @history.can_redo()
pub live is_unreadable = @saved.is_unreadable

// Makes the changes as one step.
pub fn make(changes: [Edit]) {
  before = copy @saved.value
  if before.after(changes) == before { return }
  @saved.change(it => it = it.after(changes))
  @history.record(before)
}

pub fn step_back() {
  var today = copy @saved.value
  if @history.undo(edit today) { @saved.set(today) }
}

pub fn step_forward() {
  var today = copy @saved.value
  if @history.redo(edit today) { @saved.set(today) }
}
