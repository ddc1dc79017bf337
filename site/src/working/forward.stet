// Explains the rescues, going forward from the jar to the mixer.
import ../rules/amounts { Amount }
import ../rules/book { Book, Id, Kind }
import ../rules/bowls { Bake, Bowl, BowlId, Row }
import ../rules/fields { Cell, cell_of }
import ../rules/promises { is_laid_out }
import ../rules/rescue { furthest_over }
import ./entered { shows_addition, shows_outcome }
import ./figures { Figure }
import ./ledger { Ledger, Step, at_least, at_most, constant, minus, over, plus, times }

pub fn enter_rescues(edit ledger: Ledger, book: Book, bake: Bake) {
  proved require is_laid_out(book, bake)
  claim ledger.keeps(old ledger) and shows_outcome(ledger, bake.feed)
  claim every bowl in bake.bowls { shows_outcome(ledger, bowl) }

  bowls = [bake.feed] + bake.bowls
  for bowl in bowls { enter_writing(edit ledger, bowl) }

  feed = bake.feed
  in_jar = [plus(:typed(:in_jar)), minus(:weight(cell_of(feed, feed.rows[0])))]
  enter_rations(edit ledger, feed.id, :jar, in_jar, bowls)
  enter_outcome(edit ledger, book, feed)

  fed = usable(feed) + [minus(:typed(:kept)), minus(:needed(:starter))]
  enter_rations(edit ledger, feed.id, :starter, fed, bowls)
  for at, prep in book.preps {
    invariant ledger.keeps(old ledger) and shows_outcome(ledger, feed)
    invariant every done in book.preps[..at] { shows_outcomes_of(ledger, bake, done.id) }

    (tub, kind) = (bake.tub(prep.id), Kind.prep(prep.id))
    enter_outcome(edit ledger, book, tub)
    built = usable(tub) + [minus(:needed(kind))]
    enter_rations(edit ledger, tub.id, kind, built, bowls)
  }

  for at, bread in book.breads {
    invariant ledger.keeps(old ledger) and shows_outcome(ledger, feed)
    invariant every prep in book.preps { shows_outcomes_of(ledger, bake, prep.id) }
    invariant every done in book.breads[..at] { shows_outcomes_of(ledger, bake, done.id) }

    spec before = ledger
    loads = bake.bowls_of(bread.id)
    for count, load in loads {
      invariant ledger.keeps(before)
      invariant every done in loads[..count] { shows_outcome(ledger, done) }

      enter_outcome(edit ledger, book, load)
    }
  }
}

spec fn shows_outcomes_of(ledger: Ledger, bake: Bake, formula: Id) -> Bool {
  every bowl in bake.bowls { bowl.id.formula != formula or shows_outcome(ledger, bowl) }
}

// The figure for what a cell holds in the end, whether or not its bowl was rescued.
pub fn final_weight(ledger: Ledger, cell: Cell) -> Figure {
  if ledger.has(:target(cell)) { :target(cell) } else { :weight(cell) }
}

pub fn final_total(ledger: Ledger, bowl: BowlId) -> Figure {
  if ledger.has(:made(bowl)) { :made(bowl) } else { :total(bowl) }
}

fn spoken_for(cell: Cell, row: Row) -> Figure {
  if row.is_overpoured() { :typed(:written(cell)) } else { :weight(cell) }
}

// Whether a rescue wants more of something that there's only so much of.
fn needs_ration(row: Row) -> Bool { row.line.kind.is_made() and row.wanted > row.spoken_for() }

fn usable(tub: Bowl) -> List<Step> {
  made: Figure = if tub.has_writing() { :made(tub.id) } else { :total(tub.id) }
  [plus(made), minus(:typed(:tub_scrapings)), not_below_zero()]
}

fn not_below_zero() -> Step {
  constant(:at_least, "Nothing", Amount { number: 0, unit: :grams })
}

// Enters what's written in a bowl's boxes, and what the formula then asks for.
fn enter_writing(edit ledger: Ledger, bowl: Bowl) {
  claim ledger.keeps(old ledger)

  ledger.turn_to_bowl(bowl.id)
  for row in bowl.rows {
    (cell, name) = (cell_of(bowl, row), row.line.name)
    ledger.typed(:written(cell), "{name}, actual", row.written else continue)
    if row.is_overpoured() {
      ledger.work(:overpour(cell), "{name} over the plan", [
        plus(:typed(:written(cell))),
        minus(:weight(cell)),
      ])
    }
  }

  lead = cell_of(bowl, furthest_over(bowl.rows) else return)
  for row in bowl.rows {
    cell = cell_of(bowl, row)
    steps = [
      plus(:typed(:written(lead))),
      times(:typed(:percent(cell.line))),
      over(:typed(:percent(lead.line))),
      at_least(:weight(cell)),
    ]
    ledger.record(:wanted(cell), "{row.line.name} to match", row.wanted, steps, :down)
  }
}

// Enters what's spare of one kind of thing, who gets it, and what's left. `supply` comes to what
// would be spare if every bowl were weighed as planned.
fn enter_rations(edit ledger: Ledger, tub: BowlId, kind: Kind, supply: [Step], bowls: [Bowl]) {
  claim ledger.keeps(old ledger)

  ledger.turn_to_bowl(tub)
  var spare: List<Step> = supply
  for bowl in bowls {
    for row in bowl.rows {
      if row.line.kind == kind and row.is_overpoured() {
        spare.push(minus(:overpour(cell_of(bowl, row))))
      }
    }
  }

  name = if kind == :jar { "Spare in the jar" } else { "Spare" }
  ledger.work(:spare(kind), name, spare)

  var left: List<Step> = [plus(:spare(kind))]
  for bowl in bowls {
    for row in bowl.rows {
      if row.line.kind != kind or not needs_ration(row) { continue }
      enter_ration(edit ledger, cell_of(bowl, row), row, left)
      left.push(minus(:extra(cell_of(bowl, row))))
    }
  }

  ledger.turn_to_bowl(tub)
  ledger.work(:left(kind), "{name} after any rescues", left)
}

fn enter_ration(edit ledger: Ledger, cell: Cell, row: Row, left: [Step]) {
  claim ledger.keeps(old ledger)

  ledger.turn_to_bowl(cell.bowl)
  ledger.work(:available(cell), "{row.line.name} to be had", left + [not_below_zero()])
  steps = [plus(:wanted(cell)), minus(spoken_for(cell, row)), at_most(:available(cell))]
  ledger.record(:extra(cell), "{row.line.name} for the rescue", row.extra(), steps)
}

// Enters what to add to a bowl that has been written on, and what it then makes.
fn enter_outcome(edit ledger: Ledger, book: Book, bowl: Bowl) {
  claim ledger.keeps(old ledger) and shows_outcome(ledger, bowl)

  if not bowl.has_writing() { return }
  id = bowl.id
  ledger.turn_to_bowl(id)
  is_rescued = bowl.rows.any(row => row.is_overpoured())
  for at, row in bowl.rows {
    invariant ledger.keeps(old ledger)
    invariant every done in bowl.rows[..at] { shows_addition(ledger, cell_of(bowl, done), done) }

    enter_addition(edit ledger, cell_of(bowl, row), row, is_rescued)
  }

  targets = bowl.rows.map(row => plus(:target(cell_of(bowl, row))))
  ledger.record(:made(id), "Makes in the end", bowl.made(), targets)
  ledger.work(:surplus(id), "More than planned", [plus(:made(id)), minus(:total(id))])
  if book.bread(id.formula) is some(bread) {
    steps = [plus(:surplus(id)), over(:piece(bread.id))]
    ledger.work(:spare_loaves(id), "Spare loaves", steps, :down)
  }
}

fn enter_addition(edit ledger: Ledger, cell: Cell, row: Row, is_rescued: Bool) {
  claim ledger.keeps(old ledger) and shows_addition(ledger, cell, row)

  name = row.line.name
  steps: List<Step> = if needs_ration(row) {
    [plus(:extra(cell)), plus(spoken_for(cell, row))]
  } else {
    [plus(if is_rescued { :wanted(cell) } else { :weight(cell) })]
  }

  ledger.record(:target(cell), "{name} in the end", row.target, steps)
  in_bowl: Figure = if row.written is none { :weight(cell) } else { :typed(:written(cell)) }
  ledger.record(:to_add(cell), "{name} to add", row.to_add(), [plus(:target(cell)), minus(in_bowl)])
  if row.shortfall() > 0 {
    missing = [plus(:wanted(cell)), minus(:target(cell))]
    ledger.record(:shortfall(cell), "{name} short", row.shortfall(), missing)
  }
}
