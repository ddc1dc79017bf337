// Explains the plan, from the orders back to the feed.
import ../rules/amounts { Amount }
import ../rules/book {
  Allowance, Book, Bread, Id, Kind, Prep, hundred_percent, is_well_formed, starter_id,
}
import ../rules/bowls { Bake, Bowl, BowlId, Row, total_drawn }
import ../rules/fields { cell_of }
import ../rules/marks { Mark, scooped_from }
import ../rules/plan
import ../rules/promises/made_bowls { is_blank_if_made }
import ../rules/promises/planning {
  covers_its_doughs, covers_its_levains, fewest_loads, is_as_marked, is_feed_of, is_in_full,
  is_load_in, is_load_of, is_tub_of, loaves_made, rest_of_order, with_margin,
}
import ../rules/promises/sharing {
  has_made_tub, is_a_tub, keeps_within_made_tubs, made_tub_gives, makes_up_its_weight,
}
import ../rules/promises/stages { has_its_loads, is_in_stages, is_laid_out, is_planned }
import ../rules/rounding { is_rounded_part }
import ./entered {
  is_ready_to_share, shows_bakehouse, shows_book, shows_boxes, shows_bread, shows_formula,
  shows_full_need, shows_mark, shows_percents, shows_piece, shows_planned_from, shows_prep,
  shows_remainder, shows_short_in_plan, shows_shortages, shows_weight, shows_weights,
}
import ./figures { Figure }
import ./ledger { Ledger, Step, at_most, constant, minus, over, plus, times }
import ./made {
  enter_made, enter_made_load, enter_rest_of_order, loaves_of, mark_shows_its_bowl, shows_made_load,
}
import ./row_figures { full_need }
import ./shares { enter_remainder, enter_short_bowl, shows_share }
import ./tallies { tallied }
import ./typed { enter_boxes, feed_place }

pub fn enter_plan(edit ledger: Ledger, book: Book, bake: Bake) {
  proved require shows_book(ledger, book) and is_laid_out(book, bake) and is_planned(book, bake)
  proved require is_well_formed(book)
    and is_in_stages(book, bake)
    and keeps_within_made_tubs(book, bake.bowls)
  proved require is_blank_if_made(book, bake.feed)
    and every bowl in bake.bowls { is_blank_if_made(book, bowl) }
  claim ledger.keeps(old ledger) and shows_weights(ledger, bake.feed)
  claim shows_shortages(ledger, book, bake.bowls)
  claim shows_boxes(ledger, bake.feed) and every bowl in bake.bowls { shows_boxes(ledger, bowl) }
  claim every bowl in bake.bowls { shows_weights(ledger, bowl) }
  claim shows_planned_from(ledger, bake, :starter)
  claim every prep in book.preps { shows_planned_from(ledger, bake, :prep(prep.id)) }

  for at, bread in book.breads {
    invariant ledger.keeps(old ledger)
    invariant every done in book.breads[..at] { shows_bowls_of(ledger, bake, done.id) }

    enter_bread(edit ledger, book, bake, bread)
  }

  takers = in_book_order(book, bake.bowls)
  for at, prep in book.preps {
    invariant every done in book.preps[..at] { shows_tub(ledger, book, bake, done.id) }
    invariant ledger.keeps(old ledger)
    invariant every bread in book.breads { shows_bowls_of(ledger, bake, bread.id) }
    invariant every done in book.preps[..at] { shows_bowls_of(ledger, bake, done.id) }

    // Only doughs draw on it, and their needs are all entered.
    prove every bowl in bake.bowls {
      is_ready_to_share(ledger, bowl) or every row in bowl.rows { row.line.kind != :prep(prep.id) }
    }

    enter_tub(edit ledger, book, bake, prep, takers)
  }

  enter_starter(edit ledger, book, bake, takers)
  enter_boxes(edit ledger, [bake.feed])
  enter_boxes(edit ledger, bake.bowls)
  prove every tub in book.marks { not is_a_tub(book, tub) or shows_mark(ledger, tub) }
  enter_shortages(edit ledger, book, bake.bowls, takers)
  enter_totals(edit ledger, book)
}

// A made tub shows what it holds, and any other what's needed of it.
spec fn shows_tub(ledger: Ledger, book: Book, bake: Bake, formula: Id) -> Bool {
  (every mark in book.marks { mark.bowl.formula != formula or shows_mark(ledger, mark) })
    and (has_made_tub(book, scooped_from(formula))
      or shows_planned_from(ledger, bake, scooped_from(formula)))
}

fn enter_tub(edit ledger: Ledger, book: Book, bake: Bake, prep: Prep, takers: [Bowl]) {
  proved require is_well_formed(book)
    and book.preps.has(prep)
    and is_laid_out(book, bake)
    and is_planned(book, bake)
  proved require keeps_within_made_tubs(book, bake.bowls) and is_permutation(takers, bake.bowls)
  proved require shows_bakehouse(ledger, book) and shows_prep(ledger, prep)
  proved require every bowl in bake.bowls {
    is_blank_if_made(book, bowl)
      and (is_ready_to_share(ledger, bowl)
        or every row in bowl.rows { row.line.kind != :prep(prep.id) })
  }

  claim ledger.keeps(old ledger)
    and shows_bowls_of(ledger, bake, prep.id)
    and shows_tub(ledger, book, bake, prep.id)

  tub = bake.tub(prep.id)
  ledger.turn_to(prep.name)
  if book.mark_of(tub.id) is some(mark) {
    enter_made(edit ledger, mark)
    prove is_as_marked(mark, tub) and is_ready_to_share(ledger, tub)
  } else {
    prove not has_made_tub(book, :prep(prep.id))
    enter_prep(edit ledger, book, prep, tub, takers)
  }
}

fn enter_starter(edit ledger: Ledger, book: Book, bake: Bake, takers: [Bowl]) {
  proved require is_well_formed(book) and is_planned(book, bake) and shows_book(ledger, book)
  proved require keeps_within_made_tubs(book, bake.bowls) and is_permutation(takers, bake.bowls)
  proved require is_blank_if_made(book, bake.feed)
    and every bowl in bake.bowls { is_ready_to_share(ledger, bowl) }
  claim ledger.keeps(old ledger)
    and shows_weights(ledger, bake.feed)
    and shows_tub(ledger, book, bake, starter_id)

  ledger.turn_to(feed_place)
  if book.mark_of(bake.feed.id) is some(mark) {
    enter_made(edit ledger, mark)
    prove is_as_marked(mark, bake.feed)
    enter_fresh_percent(edit ledger, book)
  } else {
    prove not has_made_tub(book, :starter)
    enter_feed(edit ledger, book, bake.feed, takers)
  }
}

// The weights in a bowl that goes short have had to wait until every bowl's need was entered.
fn enter_shortages(edit ledger: Ledger, book: Book, bowls: [Bowl], takers: [Bowl]) {
  proved require keeps_within_made_tubs(book, bowls) and is_permutation(takers, bowls)
  proved require shows_bakehouse(ledger, book)
    and every bowl in bowls { is_ready_to_share(ledger, bowl) }
  proved require every bowl in bowls { shows_boxes(ledger, bowl) }
  proved require every tub in book.marks { not is_a_tub(book, tub) or shows_mark(ledger, tub) }
  claim ledger.keeps(old ledger) and shows_shortages(ledger, book, bowls)
  claim every bowl in bowls { shows_weights(ledger, bowl) }
  claim every kind: Kind {
    not has_made_tub(book, kind)
      or ledger.shown(:planned_from(kind)) == total_drawn(bowls, kind, :planned)
  }

  tubs = book.made_tubs()
  for at, tub in tubs {
    invariant ledger.keeps(old ledger)
    invariant every done in tubs[..at] {
      shows_remainder(ledger, bowls, scooped_from(done.bowl.formula), made_tub_gives(book, done))
    }

    enter_remainder(edit ledger, book, tub, takers)
  }

  prove every bowl in bowls {
    every row in bowl.rows { row.short_in_plan() == 0 or shows_share(ledger, row) }
  }

  spec shared = ledger
  for at, bowl in bowls {
    invariant ledger.keeps(shared)
    invariant every done in bowls[..at] {
      shows_weights(ledger, done) and shows_short_in_plan(ledger, done)
    }

    if bowl.is_short_in_plan() { enter_short_bowl(edit ledger, bowl) }
  }

  spec weighed = ledger
  for at, tub in tubs {
    invariant ledger.keeps(weighed)
    invariant every done in tubs[..at] {
      ledger.shown(:planned_from(scooped_from(done.bowl.formula)))
        == total_drawn(bowls, scooped_from(done.bowl.formula), :planned)
    }

    ledger.turn_to_bowl(tub.bowl)
    enter_planned_from(edit ledger, scooped_from(tub.bowl.formula), "Taken or planned for", takers)
  }
}

spec fn shows_bowls_of(ledger: Ledger, bake: Bake, formula: Id) -> Bool {
  every bowl in bake.bowls {
    bowl.id.formula != formula or is_ready_to_share(ledger, bowl)
  }
}

fn in_book_order(book: Book, bowls: [Bowl]) -> List<Bowl> {
  claim is_permutation(result, bowls)

  formulas = book.breads.map(bread => bread.id) + book.preps.map(prep => prep.id)
  bowls.sorted_by(bowl => (formulas.find(bowl.id.formula) else formulas.size, bowl.id.load))
}

fn enter_bread(edit ledger: Ledger, book: Book, bake: Bake, bread: Bread) {
  proved require shows_bakehouse(ledger, book) and shows_bread(ledger, bread)
  proved require has_its_loads(book, bake.bowls, bread) and bread.id != bake.feed.id.formula
  proved require every bowl in bake.bowls {
    is_blank_if_made(book, bowl) and makes_up_its_weight(bowl)
  }

  claim ledger.keeps(old ledger) and shows_bowls_of(ledger, bake, bread.id)

  loads = bake.bowls_of(bread.id)
  made = book.marks_of(bread.id).sorted_by(mark => mark.bowl.load)
  enter_piece(edit ledger, book, bread)
  spec begun = ledger
  for at, mark in made {
    invariant ledger.keeps(begun)
    invariant every done in made[..at] { shows_made_load(ledger, book, bread, done) }

    ledger.turn_to(load_name(bread, mark.bowl, loads.size))
    enter_made_load(edit ledger, book, bread, mark)
  }

  ledger.turn_to(bread.name)
  rest = enter_order(edit ledger, book, bread, made)
  prove every mark in book.marks { mark.bowl.formula != bread.id or shows_mark(ledger, mark) }
  prove every load in loads { bake.bowls.has(load) and is_load_in(book, bread, load) }
  prove every load in loads {
    every mark in book.marks {
      if is_as_marked(mark, load) { is_ready_to_share(ledger, load) }
    }
  } by {
    mark_shows_its_bowl(ledger, mark, load)
  }

  spec ordered = ledger
  for at, load in loads {
    invariant ledger.keeps(ordered)
    invariant every done in loads[..at] { is_ready_to_share(ledger, done) }

    if book.is_marked(load.id) { continue }
    ledger.turn_to(load_name(bread, load.id, loads.size))
    enter_load(edit ledger, book, bread, load, rest)
  }

  prove shows_bowls_of(ledger, bake, bread.id)
  enter_dough(edit ledger, bread, loads)
}

fn enter_dough(edit ledger: Ledger, bread: Bread, loads: [Bowl]) {
  claim ledger.keeps(old ledger)

  ledger.turn_to(bread.name)
  in_all: List<Step> = if loads.is_empty() {
    [plus(:typed(:ordered(bread.id))), times(:piece(bread.id))]
  } else {
    loads.map(load => plus(:total(load.id)))
  }

  ledger.work(:dough(bread.id), "Dough in all", in_all)
}

fn load_name(bread: Bread, load: BowlId, loads: Int) -> Text {
  if loads == 1 and load.load == 1 { bread.name } else { "{bread.name}, load {load.load}" }
}

fn enter_piece(edit ledger: Ledger, book: Book, bread: Bread) {
  proved require shows_bakehouse(ledger, book) and shows_bread(ledger, bread)
  claim shows_piece(ledger, book, bread)
  claim ledger.keeps(old ledger)

  id = bread.id
  ledger.turn_to(bread.name)
  whole = constant(:plus, "The whole loaf", Amount { number: hundred_percent, unit: :percent })
  ledger.work(:baked_yield(id), "Left after baking", [whole, minus(:typed(:loss(id)))])

  unbaking = [plus(:typed(:baked(id))), over(:baked_yield(id))]
  ledger.record(:piece(id), "Dough per loaf", plan.piece_weight(bread), unbaking, :up)

  one = constant(:at_least, "One loaf", Amount { number: 1, unit: :count })
  filling = [plus(:typed(:mixer)), minus(:typed(:bowl_scrapings)), over(:piece(id)), one]
  most = plan.most_per_load(book, bread)
  ledger.record(:most_per_load(id), "Most loaves in a load", most, filling, :down)
}

// Enters how many loads there are, and returns the figures for the loaves and loads still to mix.
fn enter_order(edit ledger: Ledger, book: Book, bread: Bread, made: [Mark]) -> (Figure, Figure) {
  proved require shows_bread(ledger, bread) and shows_piece(ledger, book, bread)
  proved require every mark in made { shows_made_load(ledger, book, bread, mark) }
  proved require made.sum(mark => loaves_of(book, bread, mark)) == loaves_made(book, bread)
  claim ledger.keeps(old ledger) and shows_rest(ledger, book, bread, result)

  id = bread.id
  if not made.is_empty() {
    enter_rest_of_order(edit ledger, book, bread, made)
    return (:loaves_to_mix(id), :loads_to_mix(id))
  }

  splitting = [plus(:typed(:ordered(id))), over(:most_per_load(id))]
  ledger.work(:loads(id), "Mixer loads", splitting, :up)
  (:typed(:ordered(id)), :loads(id))
}

spec fn shows_rest(ledger: Ledger, book: Book, bread: Bread, rest: (Figure, Figure)) -> Bool {
  rest.0.unit() == :count
    and rest.1.unit() == :count
    and ledger.shown(rest.0) == rest_of_order(book, bread)
    and ledger.shown(rest.1) == fewest_loads(book, bread)
}

fn enter_load(edit ledger: Ledger, book: Book, bread: Bread, load: Bowl, rest: (Figure, Figure)) {
  proved require shows_piece(ledger, book, bread) and is_load_of(book, bread, load)
  proved require shows_bakehouse(ledger, book) and shows_bread(ledger, bread)
  proved require shows_rest(ledger, book, bread, rest) and makes_up_its_weight(load)
  claim ledger.keeps(old ledger) and is_ready_to_share(ledger, load)

  loaves = (load.total - book.bowl_scrapings) / plan.piece_weight(bread)
  spreading = [plus(rest.0), over(rest.1)]
  ledger.record(:loaves(load.id), "Loaves in the load", loaves, spreading, :to_add_up)
  steps = [plus(:loaves(load.id)), times(:piece(bread.id)), plus(:typed(:bowl_scrapings))]
  ledger.record(:total(load.id), "Dough to mix", load.total, steps)
  enter_formula_weights(edit ledger, load, load.rows, :total(load.id), :total_percent(bread.id))
}

fn enter_prep(edit ledger: Ledger, book: Book, prep: Prep, tub: Bowl, takers: [Bowl]) {
  claim ledger.shown(:planned_from(:prep(prep.id))) == total_drawn(takers, :prep(prep.id), :planned)
  proved require shows_bakehouse(ledger, book) and shows_draws(ledger, takers, :prep(prep.id))
  proved require covers_its_doughs(book, prep, tub, takers)
  proved require shows_prep(ledger, prep) and is_tub_of(prep, tub) and makes_up_its_weight(tub)
  claim ledger.keeps(old ledger) and is_ready_to_share(ledger, tub)

  var steps = enter_demand(edit ledger, prep.id, :prep(prep.id), takers)

  // A tub that isn't used has no scrapings.
  if tub.total == 0 { steps.truncate(1) }
  ledger.record(:total(tub.id), "Amount to make", tub.total, steps)
  enter_formula_weights(edit ledger, tub, tub.rows, :total(tub.id), :total_percent(prep.id))
}

fn enter_feed(edit ledger: Ledger, book: Book, feed: Bowl, takers: [Bowl]) {
  claim ledger.shown(:planned_from(:starter)) == total_drawn(takers, :starter, :planned)
  proved require shows_bakehouse(ledger, book) and shows_draws(ledger, takers, :starter)
  proved require covers_its_levains(book, feed, takers)
  proved require shows_formula(ledger, starter_id, book.starter.lines) and is_feed_of(book, feed)
  claim ledger.keeps(old ledger) and shows_weights(ledger, feed)

  var steps = enter_demand(edit ledger, starter_id, :starter, takers) + [plus(:typed(:kept))]
  if book.starter.to_sell > 0 { steps.push(plus(:typed(:to_sell))) }
  total = Figure.total(feed.id)
  ledger.record(total, "Amount to make", feed.total, steps)

  seed = feed.rows[0]
  weight = Figure.weight(cell_of(feed, seed))
  (percent, whole) = (Figure.typed(:percent(seed.line.id)), Figure.total_percent(starter_id))
  seeding = [plus(total), times(percent), over(whole), at_most(:typed(:in_jar))]
  ledger.record(weight, seed.line.name, seed.planned, seeding, :up)

  ledger.work(:fresh_feed, "Fresh food", [plus(total), minus(weight)])
  enter_fresh_percent(edit ledger, book)
  enter_formula_weights(edit ledger, feed, feed.rows[1..], :fresh_feed, :fresh_percent)
}

fn enter_fresh_percent(edit ledger: Ledger, book: Book) {
  proved require shows_formula(ledger, starter_id, book.starter.lines)
  claim ledger.keeps(old ledger)
  claim ledger.shown(:fresh_percent) == book.starter.lines[1..].sum(line => line.percent)

  steps = [plus(:total_percent(starter_id)), minus(:typed(:percent(book.starter.lines[0].id)))]
  ledger.work(:fresh_percent, "Fresh food in the formula", steps)
}

spec fn shows_draws(ledger: Ledger, takers: [Bowl], kind: Kind) -> Bool {
  every bowl in takers {
    every row in bowl.rows { row.line.kind != kind or shows_weight(ledger, bowl.id, row) }
  }
}

// Enters what the takers need of a tub, and returns the steps that add up to what it has to make.
fn enter_demand(edit ledger: Ledger, formula: Id, kind: Kind, takers: [Bowl]) -> List<Step> {
  spec needed = total_drawn(takers, kind, :planned)
  proved require shows_draws(ledger, takers, kind)
  claim ledger.shown(:planned_from(kind)) == needed
  claim every spare: Allowance {
    if (old ledger).shown(:typed(:spare(formula))) == spare {
      ledger.shown(:margin(kind)) == with_margin(needed, spare) - needed
    }
  }

  claim if ledger.shown(:margin(kind)) is some(margin)
      and ledger.shown(:typed(:tub_scrapings)) is some(scrapings) {
    ledger.comes_to(result, needed + margin + scrapings)
  }

  claim result == [plus(:planned_from(kind)), plus(:margin(kind)), plus(:typed(:tub_scrapings))]
  claim ledger.keeps(old ledger)

  name = if kind == :starter { "Needed by the levains" } else { "Needed by the doughs" }
  enter_planned_from(edit ledger, kind, name, takers)
  ledger.work(
    :margin(kind),
    "Margin",
    [plus(:planned_from(kind)), times(:typed(:spare(formula)))],
    :up,
  )
  [plus(:planned_from(kind)), plus(:margin(kind)), plus(:typed(:tub_scrapings))]
}

fn enter_planned_from(edit ledger: Ledger, kind: Kind, name: Str, takers: [Bowl]) {
  proved require shows_draws(ledger, takers, kind)
  claim ledger.keeps(old ledger)
    and ledger.shown(:planned_from(kind)) == total_drawn(takers, kind, :planned)

  ledger.work(:planned_from(kind), name, tallied(ledger, [], :plus_planned, takers, kind))
}

fn enter_formula_weights(
  edit ledger: Ledger,
  bowl: Bowl,
  rows: [Row],
  total: Figure,
  whole: Figure,
) {
  proved require total.unit() == :grams and whole.unit() == :percent
  proved require ledger.shown(total) is some(grams)
    and ledger.shown(whole) is some(percent)
    and every row in rows {
      row.needed is some(need) and is_rounded_part(need, grams, row.line.percent, percent)
    }

  proved require shows_percents(ledger, rows) and (bowl.is_short_in_plan() or is_in_full(rows))
  claim ledger.keeps(old ledger)
  claim every row in rows { shows_full_need(ledger, bowl, row) }

  is_short = bowl.is_short_in_plan()
  for at, row in rows {
    invariant ledger.keeps(old ledger)
    invariant every done in rows[..at] { shows_full_need(ledger, bowl, done) }

    if is_short and not row.line.kind.is_from_tub() { continue }
    name = if row.short_in_plan() > 0 { "{row.line.name} needed" } else { row.line.name }
    steps = [plus(total), times(:typed(:percent(row.line.id))), over(whole)]
    ledger.record(
      full_need(cell_of(bowl, row), row),
      name,
      row.planned + row.short_in_plan(),
      steps,
      :to_add_up,
    )
  }
}

fn enter_totals(edit ledger: Ledger, book: Book) {
  claim ledger.keeps(old ledger)

  ledger.turn_to("Whole bake")
  ledger.work(:all_loaves, "Loaves", book.breads.map(bread => plus(:typed(:ordered(bread.id)))))
  ledger.work(:all_dough, "Dough", book.breads.map(bread => plus(:dough(bread.id))))
  ledger.work(:all_loads, "Mixer loads", book.breads.map(bread => plus(:loads(bread.id))))
  ledger.work(:all_soaker, "Soakers", book.preps.filter(prep => not prep.is_levain()).map(plus_tub))
  ledger.work(:all_levain, "Levains", book.preps.filter(prep => prep.is_levain()).map(plus_tub))
}

fn plus_tub(prep: Prep) -> Step { plus(:total(BowlId { formula: prep.id })) }
