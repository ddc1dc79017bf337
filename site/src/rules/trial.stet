// Changes in pencil, which lie over a day that another tab may go on changing.
import ./book { Id }
import ./day { Day, Edit }
import ./fields { Field }
import ./formulas { Ingredient }

// `under` is the day that she made the changes to.
pub data Trial { under: Day, changes: List<Edit> = [] }

// Nothing has this id, so an edit to it does nothing.
const gone = -1

// The same changes, made to `day` instead. What they add may get other ids there, or have nowhere
// to go, and the later changes have to follow it.
pub fn Trial.moved_to(self, day: Day) -> Trial {
  var was = copy @under, now = copy day, ids = Map<Id, Id>(), changes = List<Edit>()
  for change in @changes {
    moved = renumbered(change, id => ids.get(id) else id)
    (first, shift) = (was.book.next_id, now.book.next_id - was.book.next_id)
    was.apply(change)
    now.apply(moved)
    for id in first..was.book.next_id {
      ids[id] = if id + shift < now.book.next_id { id + shift } else { gone }
    }

    changes.push(moved)
  }

  Trial { under: day, changes }
}

fn renumbered(change: Edit, new_id: fn(Id) -> Id) -> Edit {
  match change {
    :set(field, number) => :set(renumbered_field(field, new_id), number)
    :remove_formula(id) => :remove_formula(new_id(id))
    :rename(id, name) => :rename(new_id(id), name)
    :reshape(id, shape) => :reshape(new_id(id), shape)
    :add_line(id, Ingredient { name, kind: :prep(prep) }) =>
      :add_line(new_id(id), Ingredient { name, kind: :prep(new_id(prep)) })
    :add_line(id, ingredient) => :add_line(new_id(id), ingredient)
    :remove_line(id, line) => :remove_line(new_id(id), new_id(line))
    :add_formula(_) | :new_day | :replace(_) => change
    // Actual weights and marks can't be penciled.
    :rub_out(_) | :rub_out_bowl(_) | :top_up(_, _) | :undo_rescue(_) | :mark(_) | :unmark(_) =>
      change
  }
}

fn renumbered_field(field: Field, new_id: fn(Id) -> Id) -> Field {
  match field {
    :ordered(id) => :ordered(new_id(id))
    :baked(id) => :baked(new_id(id))
    :loss(id) => :loss(new_id(id))
    :percent(id) => :percent(new_id(id))
    :spare(id) => :spare(new_id(id))
    :mixer | :bowl_scrapings | :tub_scrapings | :in_jar | :kept | :to_sell | :written(_) => field
  }
}
