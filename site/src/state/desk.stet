// What's on the baker's desk: the day in ink, any changes in pencil, and the way back through them.
import storage
import extra/undo
import ../rules/additions/overdrafts { overdrawn_tubs }
import ../rules/day { Day, Edit }
import ../rules/sample
import ../rules/trial { Trial }
import ../working/ledger { Ledger }
import ../working/sheet { Sheet }

var history = undo.History<Day>.new()

// Earlier versions of the page saved here, where a killed browser can lose its last minute. This is
// only read, and stands in until she changes something.
live old_save = storage.slot("day", Day { book: sample.bakery() }, from_text: Day.read)

// Undo mustn't erase what another tab has written.
live saved = storage.slot(
  "day",
  @old_save.value,
  from_text: Day.read,
  area: :unsent,
  on.outside_change: @history.clear(),
)

// Changes that she's only trying out. They lie over the saved day, and aren't saved themselves.
var pencil: Trial? = none

live penciled: List<Edit> = @pencil?.moved_to(@saved.value).changes else []
live today = @saved.value.after(@penciled)

pub live book = @today.book
pub live weighings = @today.weighings
pub live sheet = Sheet(@today.book, @today.weighings)
pub live overdrawn = overdrawn_tubs(@today.book, @sheet.bake)
pub live is_in_pencil = @pencil is not none

// The figures that are under the pencil.
pub live inked: Ledger? = if @is_in_pencil {
  Sheet(@saved.value.book, @saved.value.weighings).ledger
} else {
  none
}

pub live can_undo = if @is_in_pencil { not @penciled.is_empty() } else { @history.can_undo() }
pub live can_redo = not @is_in_pencil and @history.can_redo()
pub live is_unreadable = @saved.is_unreadable or (@saved.found is none and @old_save.is_unreadable)

// Makes the changes as one step.
pub fn make(changes: [Edit]) {
  before = copy @today
  if before.after(changes) == before { return }
  if @is_in_pencil {
    @pencil = Trial { under: @saved.value, changes: @penciled + copy changes }
    return
  }

  @saved.change(it => it = it.after(changes))
  @history.record(before)
}

pub fn step_back() {
  if edit @pencil is some(tried) {
    _ = tried.changes.pop()
    return
  }

  var earlier = copy @saved.value
  if @history.undo(edit earlier) { @saved.set(earlier) }
}

pub fn step_forward() {
  var later = copy @saved.value
  if @can_redo and @history.redo(edit later) { @saved.set(later) }
}

pub fn take_up_pencil() {
  if @pencil is none { @pencil = Trial { under: @saved.value } }
}

pub fn rub_out_pencil() { @pencil = none }

pub fn ink_in() {
  changes = copy @penciled
  rub_out_pencil()
  make(changes)
}
