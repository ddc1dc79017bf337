// Explains the rescues, going forward from the jar to the mixer.
import ../rules/additions/rescue { furthest_leads_the_rescue, worst_overpour }
import ../rules/additions/turns { Turn, is_queue_of }
import ../rules/amounts { Amount }
import ../rules/bake { starter_to_pot }
import ../rules/book { Book, Id, Kind }
import ../rules/bowls { Bake, Bowl, BowlId, Row, drawn, no_row_draws_any, rows_drawn, total_drawn }
import ../rules/fields { Cell, cell_of }
import ../rules/promises/rescues { asks_for_its_formula, has_all_from_the_stores }
import ../rules/promises/stages { is_in_stages, is_laid_out, is_rescued, takes_only_preps }
import ../rules/promises/supplies { feed_gives, is_served, spare_of, tub_gives }
import ../rules/weighings { Weighing }
import ./arithmetic { Exact }
import ./entered {
  shows_actual, shows_addition, shows_bakehouse, shows_box, shows_boxes, shows_extra, shows_extras,
  shows_need, shows_outcome, shows_sale, shows_spare_prep, shows_spare_starter, shows_top_up,
  shows_top_ups, shows_weights, shows_writing,
}
import ./figures { Figure }
import ./ledger { Ledger, Step, at_least, at_most, minus, not_below_zero, over, plus, times }
import ./queue { enter_extras, enter_queue, spoken_for }
import ./sums { later_entries_change_no_sum, value_in }
import ./top_ups { enter_top_ups, in_bowl }

pub fn enter_rescues(edit ledger: Ledger, book: Book, bake: Bake, weighings: [Weighing]) {
  proved require is_laid_out(book, bake) and is_in_stages(book, bake) and is_rescued(book, bake)
  proved require shows_bakehouse(ledger, book) and shows_weights(ledger, bake.feed)
  proved require every bowl in bake.bowls { shows_weights(ledger, bowl) }
  proved require shows_boxes(ledger, bake.feed)
    and every bowl in bake.bowls { shows_boxes(ledger, bowl) }
  proved require shows_need(ledger, bake, :starter)
  proved require every prep in book.preps { shows_need(ledger, bake, :prep(prep.id)) }
  claim ledger.keeps(old ledger) and shows_outcome(ledger, bake.feed)
  claim every bowl in bake.bowls { shows_outcome(ledger, bowl) }
  claim shows_spare_starter(ledger, book, bake) and shows_sale(ledger, book, bake)
  claim every prep in book.preps { shows_spare_prep(ledger, book, bake, prep.id) }

  feed = bake.feed
  enter_writing(edit ledger, feed, weighings)
  spec begun = ledger
  for at, bowl in bake.bowls {
    invariant ledger.keeps(begun)
    invariant every done in bake.bowls[..at] { shows_writing(ledger, done) }

    enter_writing(edit ledger, bowl, weighings)
  }

  enter_starter(edit ledger, book, bake)
  spec fed = ledger
  for at, prep in book.preps {
    invariant every done in book.preps[..at] { shows_spare_prep(ledger, book, bake, done.id) }
    invariant ledger.keeps(fed)
    invariant every done in book.preps[..at] {
      shows_outcomes_of(ledger, bake, done.id) and shows_rations(ledger, bake.bowls, :prep(done.id))
    }

    enter_tub(edit ledger, book, bake, prep.id)
  }

  spec built = ledger
  for at, bread in book.breads {
    invariant ledger.keeps(built)
    invariant every done in book.breads[..at] { shows_outcomes_of(ledger, bake, done.id) }

    enter_doughs(edit ledger, book, bake, bread.id)
  }

  prove every prep in book.preps { shows_outcomes_of(ledger, bake, prep.id) }
}

// Enters what the feed takes from the jar, what it makes and who gets that.
fn enter_starter(edit ledger: Ledger, book: Book, bake: Bake) {
  proved require is_in_stages(book, bake) and is_rescued(book, bake)
  proved require shows_bakehouse(ledger, book) and shows_need(ledger, bake, :starter)
  proved require shows_weights(ledger, bake.feed) and shows_writing(ledger, bake.feed)
  proved require every bowl in bake.bowls {
    shows_weights(ledger, bowl) and shows_writing(ledger, bowl)
  }

  claim ledger.keeps(old ledger) and shows_outcome(ledger, bake.feed)
  claim shows_rations(ledger, bake.bowls, :starter) and shows_spare_starter(ledger, book, bake)
  claim shows_sale(ledger, book, bake)

  feed = bake.feed
  (in_jar, seed) = ([plus(:typed(:in_jar))], Figure.weight(cell_of(feed, feed.rows[0])))
  prove ledger.comes_to(in_jar, book.starter.in_jar)
  enter_rations(edit ledger, feed.id, :jar, in_jar, seed, [feed], bake.feed_queue)
  enter_outcome(edit ledger, book, feed)

  var fed = usable(ledger, book, feed) + [minus(:typed(:kept))]
  if book.starter.to_sell > 0 { fed.push(minus(:typed(:to_sell))) }
  prove ledger.comes_to(fed, feed_gives(book, feed))
  enter_rations(edit ledger, feed.id, :starter, fed, :needed(:starter), bake.bowls, bake.queue)
  if book.starter.to_sell > 0 { enter_sale(edit ledger, book, bake) }
}

// Enters the weight to pot up for the shop, and any of its order that can't be had.
fn enter_sale(edit ledger: Ledger, book: Book, bake: Bake) {
  spec unkept = tub_gives(book, bake.feed) - book.starter.kept
  proved require shows_bakehouse(ledger, book) and shows_weights(ledger, bake.feed)
  proved require shows_writing(ledger, bake.feed) and shows_outcome(ledger, bake.feed)
  proved require every bowl in bake.bowls { shows_writing(ledger, bowl) }
  claim ledger.keeps(old ledger) and shows_sale(ledger, book, bake)

  ledger.turn_to_bowl(bake.feed.id)
  supply = usable(ledger, book, bake.feed) + [minus(:typed(:kept))]
  steps = less_starter_poured(ledger, supply, bake.bowls) + [not_below_zero()]
  prove ledger.comes_to(steps, max(0, unkept - total_drawn(bake.bowls, :starter, :poured)))
  grams = starter_to_pot(book, bake)
  ledger.record(:to_pot, "To pot up", grams, steps + [at_most(:typed(:to_sell))])
  if grams < book.starter.to_sell {
    ledger.work(:shop_short, "Short for the shop", [plus(:typed(:to_sell)), minus(:to_pot)])
  }
}

// Takes the starter that's already in each levain off `supply`. Only the claims read `ledger`.
fn less_starter_poured(ledger: Ledger, supply: [Step], bowls: [Bowl]) -> List<Step> {
  spec grams = value_in(ledger.entries, supply).top
  proved require ledger.comes_to(supply, grams)
  proved require every bowl in bowls { shows_writing(ledger, bowl) }
  claim ledger.comes_to(result, grams - total_drawn(bowls, :starter, :poured))

  var steps: List<Step> = supply
  for at, bowl in bowls {
    for count, row in bowl.rows {
      invariant ledger.comes_to(
        steps,
        grams
          - total_drawn(bowls[..at], :starter, :poured)
          - rows_drawn(bowl.rows[..count], :starter, :poured),
      )

      if row.draw(:starter, :poured) == 0 { continue }
      cell = cell_of(bowl, row)
      steps.push(minus(if row.is_made() { :weight(cell) } else { :typed(:written(cell)) }))
    }
  }

  steps
}

// Enters what a levain or a soaker makes, and who gets it.
fn enter_tub(edit ledger: Ledger, book: Book, bake: Bake, id: Id) {
  proved require shows_rations(ledger, bake.bowls, :starter)
  proved require is_laid_out(book, bake) and is_in_stages(book, bake) and is_rescued(book, bake)
  proved require any prep in book.preps { prep.id == id }
  proved require shows_bakehouse(ledger, book) and shows_need(ledger, bake, :prep(id))
  proved require every bowl in bake.bowls {
    shows_weights(ledger, bowl) and shows_writing(ledger, bowl)
  }

  claim ledger.keeps(old ledger) and shows_outcomes_of(ledger, bake, id)
  claim shows_rations(ledger, bake.bowls, :prep(id)) and shows_spare_prep(ledger, book, bake, id)

  (tub, kind) = (bake.tub(id), Kind.prep(id))
  enter_outcome(edit ledger, book, tub)
  built = usable(ledger, book, tub)
  prove is_served(bake.bowls, bake.queue, kind, tub_gives(book, tub))
  enter_rations(edit ledger, tub.id, kind, built, :needed(kind), bake.bowls, bake.queue)
}

fn enter_doughs(edit ledger: Ledger, book: Book, bake: Bake, id: Id) {
  proved require is_laid_out(book, bake) and is_in_stages(book, bake)
  proved require any bread in book.breads { bread.id == id }
  proved require every bowl in bake.bowls {
    shows_writing(ledger, bowl) and has_all_from_the_stores(bowl)
  }

  proved require every prep in book.preps { shows_rations(ledger, bake.bowls, :prep(prep.id)) }
  claim ledger.keeps(old ledger) and shows_outcomes_of(ledger, bake, id)

  loads = bake.bowls_of(id)
  prove every load in loads { bake.bowls.has(load) and takes_only_preps(book, load) }
  prove every load in loads { is_ready(ledger, load) }
  for at, load in loads {
    invariant ledger.keeps(old ledger)
    invariant every done in loads[..at] { shows_outcome(ledger, done) }

    enter_outcome(edit ledger, book, load)
  }
}

spec fn shows_rations(ledger: Ledger, bowls: [Bowl], kind: Kind) -> Bool {
  every bowl in bowls {
    shows_top_ups(ledger, bowl, kind) and shows_extras(ledger, bowl, kind)
  }
}

// All that a bowl's outcome rests on has been entered.
spec fn is_ready(ledger: Ledger, bowl: Bowl) -> Bool {
  shows_writing(ledger, bowl)
    and every row in bowl.rows { is_supplied(ledger, cell_of(bowl, row), row) }
}

spec fn is_supplied(ledger: Ledger, cell: Cell, row: Row) -> Bool {
  if row.line.kind.is_from_tub() {
    shows_top_up(ledger, cell, row) and shows_extra(ledger, cell, row)
  } else {
    row.target == row.wanted
  }
}

spec fn shows_outcomes_of(ledger: Ledger, bake: Bake, formula: Id) -> Bool {
  every bowl in bake.bowls { bowl.id.formula != formula or shows_outcome(ledger, bowl) }
}

// The figure for what a cell holds in the end, whether or not its bowl was rescued.
pub fn final_weight(ledger: Ledger, cell: Cell) -> Figure {
  if ledger.has(:target(cell)) { :target(cell) } else { :weight(cell) }
}

pub fn final_total(ledger: Ledger, bowl: BowlId) -> Figure {
  if ledger.has(:target_total(bowl)) { :target_total(bowl) } else { :total(bowl) }
}

// What can be got out of a tub. Only the claims read `ledger` and `book`.
fn usable(ledger: Ledger, book: Book, tub: Bowl) -> List<Step> {
  proved require shows_bakehouse(ledger, book) and shows_weights(ledger, tub)
  proved require shows_writing(ledger, tub) and shows_outcome(ledger, tub)
  claim ledger.comes_to(result, tub_gives(book, tub))

  holds: Figure = if tub.has_writing() { :target_total(tub.id) } else { :total(tub.id) }
  [plus(holds), minus(:typed(:tub_scrapings)), not_below_zero()]
}

// Enters a bowl's overpours, and what the formula then asks for.
fn enter_writing(edit ledger: Ledger, bowl: Bowl, weighings: [Weighing]) {
  proved require shows_weights(ledger, bowl) and shows_boxes(ledger, bowl)
  proved require asks_for_its_formula(bowl.rows)
  claim ledger.keeps(old ledger) and shows_writing(ledger, bowl)

  ledger.turn_to_bowl(bowl.id)
  for at, row in bowl.rows {
    invariant ledger.keeps(old ledger)
    invariant every done in bowl.rows[..at] { shows_actual(ledger, cell_of(bowl, done), done) }

    (cell, name) = (cell_of(bowl, row), row.line.name)
    if row.is_overpoured() {
      ledger.work(:overpour(cell), "{name} over the plan", [
        plus(:typed(:written(cell))),
        minus(:weight(cell)),
      ])
    }
  }

  worst = worst_overpour(bowl, weighings) else return
  proof furthest_leads_the_rescue(bowl.rows, worst)
  lead = cell_of(bowl, worst)
  spec written = ledger
  for at, row in bowl.rows {
    invariant ledger.keeps(written)
    invariant every done in bowl.rows[..at] {
      ledger.shown(:wanted(cell_of(bowl, done))) == done.wanted
    }

    cell = cell_of(bowl, row)
    steps = [
      plus(:typed(:written(lead))),
      times(:typed(:percent(cell.line))),
      over(:typed(:percent(lead.line))),
      at_least(:weight(cell)),
    ]
    prove value_in(ledger.entries, steps[..3]) == Exact {
      top: worst.in_bowl() * row.line.percent * 100_00,
      bottom: worst.line.percent * 100_00,
    }

    prove row.wanted == max(row.planned, worst.in_bowl() * row.line.percent / worst.line.percent)
    proof proportion_rounds_down(
      worst.in_bowl() * row.line.percent,
      worst.line.percent,
      row.planned,
    )
    ledger.record(:wanted(cell), "{row.line.name} to match", row.wanted, steps, :down)
  }
}

proof fn proportion_rounds_down(product: Int, percent: Int, least: Int) {
  require product >= 0 and percent > 0 and 0 <= least <= Int.max_value()

  spec share = Exact { top: product * 100_00, bottom: percent * 100_00 }
  claim share.then(:at_least, Amount { number: least, unit: :grams })
    .rounds_to(max(least, product / percent), :grams, :down)
}

// Enters what's spare of one kind of thing, who gets it, and what's left. `supply` comes to what
// the tub has for the bowls, and `planned` is the figure for what they're planned to take.
fn enter_rations(
  edit ledger: Ledger,
  tub: BowlId,
  kind: Kind,
  supply: [Step],
  planned: Figure,
  bowls: [Bowl],
  queue: [Turn],
) {
  spec in_all = value_in((old ledger).entries, supply).top
  spec spare = spare_of(bowls, kind, in_all)
  proved require ledger.comes_to(supply, in_all) and is_served(bowls, queue, kind, in_all)
  proved require planned.unit() == :grams
    and ledger.shown(planned) == total_drawn(bowls, kind, :planned)
  proved require is_queue_of(bowls, queue)
  proved require every bowl in bowls { shows_weights(ledger, bowl) and shows_writing(ledger, bowl) }
  claim ledger.keeps(old ledger) and shows_rations(ledger, bowls, kind)
  claim ledger.shown(:spare(kind)) == spare
  claim ledger.shown(:left(kind)) == spare - total_drawn(bowls, kind, :extra)

  steps = if drawn(bowls, kind, :short_in_top_up) > 0 {
    enter_top_ups(edit ledger, tub, kind, supply, bowls)
  } else {
    proof no_row_draws_any(bowls, kind, :short_in_top_up)
    unplanned = supply + [minus(planned)]
    prove ledger.comes_to(unplanned, in_all - total_drawn(bowls, kind, :planned))
    less_overpours(ledger, unplanned, bowls, kind)
  }

  spec topped = ledger
  prove ledger.comes_to(steps, spare) and every bowl in bowls { shows_top_ups(ledger, bowl, kind) }
  ledger.turn_to_bowl(tub)
  proof later_entries_change_no_sum(ledger.entries, topped.entries, steps)
  name = if kind == :jar { "Spare in the jar" } else { "Spare" }
  ledger.work(:spare(kind), name, steps)

  enter_queue(edit ledger, bowls, queue, kind)

  spec served = ledger
  var left: List<Step> = [plus(:spare(kind))]
  for at in 0..bowls.size {
    invariant ledger.keeps(served)
      and every done in bowls[..at] { shows_extras(ledger, done, kind) }
    invariant ledger.comes_to(left, spare - total_drawn(bowls[..at], kind, :extra))

    enter_extras(edit ledger, bowls, at, queue, kind, edit left)
  }

  ledger.turn_to_bowl(tub)
  ledger.work(:left(kind), "{name} after any rescues", left)
}

// Takes each overpour of this kind off `supply`. Only the claims read `ledger`.
fn less_overpours(ledger: Ledger, supply: [Step], bowls: [Bowl], kind: Kind) -> List<Step> {
  spec unplanned = value_in(ledger.entries, supply).top
  proved require ledger.comes_to(supply, unplanned)
  proved require every bowl in bowls { shows_writing(ledger, bowl) }
  claim ledger.comes_to(result, unplanned - total_drawn(bowls, kind, :over))

  var steps: List<Step> = supply
  for at, bowl in bowls {
    for count, row in bowl.rows {
      invariant ledger.comes_to(
        steps,
        unplanned
          - total_drawn(bowls[..at], kind, :over)
          - rows_drawn(bowl.rows[..count], kind, :over),
      )

      if row.line.kind == kind and row.is_overpoured() {
        steps.push(minus(:overpour(cell_of(bowl, row))))
      }
    }
  }

  steps
}

// Enters what to add to a bowl that has been written on, and what it then makes.
fn enter_outcome(edit ledger: Ledger, book: Book, bowl: Bowl) {
  proved require is_ready(ledger, bowl)
  claim ledger.keeps(old ledger) and shows_outcome(ledger, bowl)

  if not bowl.has_writing() { return }
  id = bowl.id
  ledger.turn_to_bowl(id)
  is_over = bowl.rows.any(row => row.is_overpoured())
  for at, row in bowl.rows {
    invariant ledger.keeps(old ledger)
    invariant every done in bowl.rows[..at] { shows_addition(ledger, cell_of(bowl, done), done) }

    enter_addition(edit ledger, cell_of(bowl, row), row, is_over)
  }

  targets = bowl.rows.map(row => plus(:target(cell_of(bowl, row))))
  prove every count in 0..=targets.size {
    ledger.comes_to(targets[..count], bowl.rows[..count].sum(row => row.target))
  }

  ledger.record(:target_total(id), "Makes in the end", bowl.target_total(), targets)
  ledger.work(:surplus(id), "More than planned", [plus(:target_total(id)), minus(:total(id))])
  if book.bread(id.formula) is some(bread) {
    var dough: List<Step> = [plus(:surplus(id))]
    if bowl.target_total() < bowl.total { dough.push(not_below_zero()) }
    ledger.work(:spare_loaves(id), "Spare loaves", dough + [over(:piece(bread.id))], :down)
  }
}

fn enter_addition(edit ledger: Ledger, cell: Cell, row: Row, is_over: Bool) {
  proved require shows_box(ledger, cell, row, is_over) and is_supplied(ledger, cell, row)
  claim ledger.keeps(old ledger) and shows_addition(ledger, cell, row)

  name = row.line.name
  wanted: Figure = if is_over { :wanted(cell) } else { :weight(cell) }
  steps: List<Step> = if row.short_in_top_up() > 0 {
    [plus(:top_up(cell)), plus(:typed(:written(cell)))]
  } else if row.needs_ration() {
    [plus(:extra(cell)), plus(spoken_for(cell, row))]
  } else {
    [plus(wanted)]
  }

  ledger.record(:target(cell), "{name} in the end", row.target, steps)
  ledger.record(:to_add(cell), "{name} to add", row.to_add(), [
    plus(:target(cell)),
    minus(in_bowl(cell, row)),
  ])
  if row.short_in_additions() > 0 {
    missing = [plus(wanted), minus(:target(cell))]
    ledger.record(:short_in_additions(cell), "{name} short", row.short_in_additions(), missing)
  }
}
