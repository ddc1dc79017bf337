import ./formulas { Ingredient, Template }
import ./sample { baguette, bakery }

type Job =
  | add(Template)
  | add_and_remove(Template)
  | add_spice
  | add_soaker_to_baguette
  | drop_baguette

type Jobs = List<Job> where it.size <= 8

// Does each job as she would at the page, where she can only point at what's in front of her.
fn trial_of(start: Day, jobs: [Job], baker: Str) -> Trial {
  var trial = Trial { under: start }
  for at, job in jobs {
    book = start.after(trial.changes).book
    (id, name, number) = (book.next_id, "{baker} {at}", baker.size * 100 + at)
    has_baguette = book.bread(baguette) is not none
    changes: List<Edit> = match job {
      :add(template) => [
        :add_formula(template),
        :rename(id, name),
        :reshape(id, :tin),
        :set(:ordered(id), number),
        :set(:baked(id), number),
        :set(:loss(id), number),
        :set(:spare(id), number),
        :set(:percent(id + 1), number),
        :remove_line(id, id + 2),
        :add_line(id, Ingredient { name, kind: :other }),
      ]
      :add_and_remove(template) => [:add_formula(template), :remove_formula(id)]
      :add_spice if has_baguette => [
        :add_line(baguette, Ingredient { name, kind: :other }),
        :set(:percent(id), number),
      ]
      :add_soaker_to_baguette => [
        :add_formula(:soaker),
        :rename(id, name),
        :add_line(baguette, Ingredient { name, kind: :prep(id) }),
      ]
      :add_spice => []
      :drop_baguette => [:remove_formula(baguette)]
    }

    trial.changes.extend(changes)
  }

  trial
}

test "pencil comes out as if she had begun it after the other tab's changes" (
  penciled: Jobs,
  inked: Jobs,
) {
  start = Day { book: bakery() }
  saved = start.after(trial_of(start, inked, "Bench").changes)
  moved = trial_of(start, penciled, "Office").moved_to(saved)
  expect saved.after(moved.changes) == saved.after(trial_of(saved, penciled, "Office").changes)
}
