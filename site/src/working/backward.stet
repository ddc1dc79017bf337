// Explains the plan, from the orders back to the feed.
import ../rules/amounts { Amount }
import ../rules/book { Book, Bread, Id, Kind, Prep, hundred_percent, starter_id }
import ../rules/bowls { Bake, Bowl, BowlId, Row }
import ../rules/fields { cell_of, cells_of }
import ../rules/plan
import ./figures { Figure }
import ./ledger { Ledger, Step, at_most, constant, minus, over, plus, times }
import ./typed { feed_place }

pub fn enter_plan(edit ledger: Ledger, book: Book, bake: Bake) {
  var earlier = List<Bowl>()
  for bread in book.breads {
    loads = bake.bowls_of(bread.id)
    enter_order(edit ledger, book, bread, loads.size)
    enter_loads(edit ledger, book, bread, loads)
    earlier.extend(loads)
  }

  for prep in book.preps {
    enter_prep(edit ledger, prep, bake.tub(prep.id), earlier)
    earlier.push(bake.tub(prep.id))
  }

  enter_feed(edit ledger, bake.feed, earlier)
  enter_totals(edit ledger, book)
}

fn enter_order(edit ledger: Ledger, book: Book, bread: Bread, loads: Int) {
  id = bread.id
  ledger.turn_to(bread.name)
  whole = constant(:plus, "The whole loaf", Amount { number: hundred_percent, unit: :percent })
  ledger.work(:baked_yield(id), "Left after baking", [whole, minus(:typed(:loss(id)))])

  unbaking = [plus(:typed(:baked(id))), over(:baked_yield(id))]
  ledger.record(:piece(id), "Dough per loaf", plan.piece_weight(bread), unbaking, :up)

  one = constant(:at_least, "One loaf", Amount { number: 1, unit: :count })
  filling = [plus(:typed(:mixer)), minus(:typed(:bowl_scrapings)), over(:piece(id)), one]
  most = plan.most_per_load(book, bread)
  ledger.record(:most_per_load(id), "Most loaves in a load", most, filling, :down)

  splitting = [plus(:typed(:ordered(id))), over(:most_per_load(id))]
  ledger.record(:loads(id), "Mixer loads", loads, splitting, :up)
}

fn enter_loads(edit ledger: Ledger, book: Book, bread: Bread, loads: [Bowl]) {
  counts = plan.loaves_by_load(book, bread)
  spreading = [plus(:typed(:ordered(bread.id))), over(:loads(bread.id))]
  for at, load in loads {
    ledger.turn_to(if loads.size == 1 { bread.name } else { "{bread.name}, load {load.id.load}" })
    ledger.record(:loaves(load.id), "Loaves in the load", counts[at], spreading, :shared)
    steps = [plus(:loaves(load.id)), times(:piece(bread.id)), plus(:typed(:bowl_scrapings))]
    ledger.record(:total(load.id), "Dough to mix", load.total, steps)
    enter_shares(edit ledger, load, load.rows, :total(load.id), :total_percent(bread.id))
  }

  ledger.turn_to(bread.name)
  ledger.work(:dough(bread.id), "Dough in all", loads.map(load => plus(:total(load.id))))
}

fn enter_prep(edit ledger: Ledger, prep: Prep, tub: Bowl, takers: [Bowl]) {
  ledger.turn_to(prep.name)
  var steps = enter_demand(edit ledger, prep.id, :prep(prep.id), takers)

  // A tub that isn't used has no scrapings.
  if tub.total == 0 { steps.truncate(1) }
  ledger.record(:total(tub.id), "Amount to make", tub.total, steps)
  enter_shares(edit ledger, tub, tub.rows, :total(tub.id), :total_percent(prep.id))
}

fn enter_feed(edit ledger: Ledger, feed: Bowl, takers: [Bowl]) {
  ledger.turn_to(feed_place)
  steps = enter_demand(edit ledger, starter_id, :starter, takers) + [plus(:typed(:kept))]
  total = Figure.total(feed.id)
  ledger.record(total, "Amount to make", feed.total, steps)

  seed = feed.rows[0]
  weight = Figure.weight(cell_of(feed, seed))
  (percent, whole) = (Figure.typed(:percent(seed.line.id)), Figure.total_percent(starter_id))
  seeding = [plus(total), times(percent), over(whole), at_most(:typed(:in_jar))]
  ledger.record(weight, seed.line.name, seed.planned, seeding, :up)

  ledger.work(:fresh_feed, "Fresh food", [plus(total), minus(weight)])
  ledger.work(:fresh_percent, "Fresh food in the formula", [plus(whole), minus(percent)])
  enter_shares(edit ledger, feed, feed.rows[1..], :fresh_feed, :fresh_percent)
}

// Enters what the takers need of a tub, and returns the steps that add up to what it has to make.
fn enter_demand(edit ledger: Ledger, formula: Id, kind: Kind, takers: [Bowl]) -> List<Step> {
  name = if kind == :starter { "Needed by the levains" } else { "Needed by the doughs" }
  ledger.work(:needed(kind), name, cells_of(takers, kind).map(cell => plus(:weight(cell))))
  ledger.work(:margin(kind), "Margin", [plus(:needed(kind)), times(:typed(:spare(formula)))], :up)
  [plus(:needed(kind)), plus(:margin(kind)), plus(:typed(:tub_scrapings))]
}

fn enter_shares(edit ledger: Ledger, bowl: Bowl, rows: [Row], total: Figure, whole: Figure) {
  for row in rows {
    steps = [plus(total), times(:typed(:percent(row.line.id))), over(whole)]
    ledger.record(:weight(cell_of(bowl, row)), row.line.name, row.planned, steps, :shared)
  }
}

fn enter_totals(edit ledger: Ledger, book: Book) {
  ledger.turn_to("Whole bake")
  ledger.work(:all_loaves, "Loaves", book.breads.map(bread => plus(:typed(:ordered(bread.id)))))
  ledger.work(:all_dough, "Dough", book.breads.map(bread => plus(:dough(bread.id))))
  ledger.work(:all_loads, "Mixer loads", book.breads.map(bread => plus(:loads(bread.id))))
  ledger.work(:all_soaker, "Soakers", book.preps.filter(prep => not prep.is_levain()).map(plus_tub))
  ledger.work(:all_levain, "Levains", book.preps.filter(prep => prep.is_levain()).map(plus_tub))
}

fn plus_tub(prep: Prep) -> Step { plus(:total(BowlId { formula: prep.id })) }
