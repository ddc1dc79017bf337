// Works backward from the loaves that are ordered to tonight's starter feed.
import ./bake { in_unmade_bowls }
import ./book {
  Allowance, Book, Bread, Id, Line, Prep, Starter, has_own_ids, hundred_percent, is_well_formed,
  starter_id,
}
import ./bowls { Bake, Bowl, BowlId, Row, drawn, feed_id, rows_drawn, total_drawn }
import ./made_tubs/replanning {
  replanning_fills_the_book, replanning_keeps_the_draws, replanning_keeps_the_promises,
  share_made_tubs,
}
import ./promises/planning {
  bowl_count, covers_its_doughs, fewest_loads, fills_the_book, follows_a_formula, is_even_load,
  is_feed_of, is_in_full, is_load_in, is_load_of, is_planned_tub, is_tonights_feed, is_tub_of,
  is_weighed_by_formula, loads_made, loaves_made, meets_order, planned_yield, rest_of_order,
  whole_loaves, with_margin,
}
import ./promises/sharing {
  has_its_boxes, has_made_tub, is_fed_for, keeps_within_made_tubs, moves_only_for_made_tubs,
}
import ./rounding { divide_up, is_rounded_part }
import ./weighings { Weighing }

// What's written only matters to the sharing of a made tub.
pub fn plan_bake(book: Book, weighings: [Weighing]) -> Bake {
  // Every levain gets its starter, and what's kept back or to sell is still there.
  claim book.is_marked(feed_id)
    or result.feed.total - book.tub_scrapings - total_drawn(result.bowls, :starter, :planned)
      >= book.starter.kept + book.starter.to_sell
  claim is_tonights_feed(book, result.feed, result.bowls)
  claim every bowl in result.bowls { follows_a_formula(book, bowl) }
  claim every bowl in result.bowls { has_its_boxes(bowl, in_unmade_bowls(book, weighings)) }
  claim if is_well_formed(book) { fills_the_book(book, result.bowls) }
  claim if is_well_formed(book) { keeps_within_made_tubs(book, result.bowls) }
  claim if is_well_formed(book) { moves_only_for_made_tubs(book, result) }

  full = plan_in_full(book)
  bowls = share_made_tubs(book, full, in_unmade_bowls(book, weighings))
  proof replanning_keeps_the_promises(book, bowls, full)
  proof if is_well_formed(book) {
    prove every prep in book.preps {
      book.is_marked(BowlId { formula: prep.id }) or not has_made_tub(book, :prep(prep.id))
    }

    replanning_fills_the_book(book, bowls, full)
    if not book.is_marked(feed_id) { replanning_keeps_the_draws(bowls, full, :starter) }
  }

  feed = book.mark_of(feed_id)?.as_bowl() else plan_feed(book, drawn(bowls, :starter))
  prove if is_well_formed(book) and not book.is_marked(feed_id) {
    is_fed_for(book, feed, total_drawn(full, :starter, :planned))
  }

  Bake { feed, bowls }
}

// The loads, levains and soakers as they would be if no made tub were short.
pub fn plan_in_full(book: Book) -> List<Bowl> {
  claim every bowl in result { follows_a_formula(book, bowl) and is_in_full(bowl.rows) }
  claim if is_well_formed(book) { fills_the_book(book, result) }

  loads = plan_doughs(book)
  tubs = plan_preps(book, loads)
  proof if is_well_formed(book) {
    prove every bread in book.breads { bowl_count(tubs, bread.id) == 0 }
    prove every bread in book.breads {
      planned_yield(tubs, bread.id, book.bowl_scrapings, piece_weight(bread)) == 0
    }

    prove every bread in book.breads { meets_order(book, loads + tubs, bread) }
    prove every at, prep in book.preps { is_planned_tub(book, prep, tubs[at], loads + tubs) }
  }

  bowls = loads + tubs
  prove every bowl in bowls { follows_a_formula(book, bowl) }
  prove if is_well_formed(book) { fills_the_book(book, bowls) }
  bowls
}

fn plan_doughs(book: Book) -> List<Bowl> {
  claim every load in result {
    is_in_full(load.rows) and any bread in book.breads { is_load_in(book, bread, load) }
  }

  claim every bread in book.breads { has_its_made_loads(book, bread, result) }
  claim if is_well_formed(book) { result.all_distinct(load => load.id) }
  claim if has_own_ids(book) {
    every bread in book.breads { meets_order(book, result, bread) }
  }

  var loads = List<Bowl>()
  for at, bread in book.breads {
    invariant every load in loads {
      is_in_full(load.rows) and any done in 0..at { is_load_in(book, book.breads[done], load) }
    }

    invariant if has_own_ids(book) {
      every done in 0..at { meets_order(book, loads, book.breads[done]) }
    }

    more = plan_bread(book, bread)
    prove every id: Id {
      bowl_count(more, id) == if id == bread.id { more.size } else { 0 }
    }

    prove if has_own_ids(book) { bowl_count(loads, bread.id) == 0 }
    prove every other: Id, piece: Int {
      other == bread.id or planned_yield(more, other, book.bowl_scrapings, piece) == 0
    }

    loads.append(more)
  }

  loads
}

// Its made loads, and those that are still to mix.
fn plan_bread(book: Book, bread: Bread) -> List<Bowl> {
  claim every load in result { is_in_full(load.rows) and is_load_in(book, bread, load) }
  claim meets_order(book, result, bread) and has_its_made_loads(book, bread, result)
  claim if is_well_formed(book) { result.all_distinct(load => load.id) }

  spec piece = piece_weight(bread)
  made = book.marks_of(bread.id).map(mark => mark.as_bowl())
  prove planned_yield(made, bread.id, book.bowl_scrapings, piece) == loaves_made(book, bread)
  prove bowl_count(made, bread.id) == loads_made(book, bread)
  prove if is_well_formed(book) { made.all_distinct(load => load.id) }
  made + plan_loads(book, bread)
}

spec fn has_its_made_loads(book: Book, bread: Bread, loads: [Bowl]) -> Bool {
  every mark in book.marks {
    mark.bowl.formula != bread.id or any load in loads { load.id == mark.bowl }
  }
}

// The dough for one loaf, before the oven takes its share.
pub fn piece_weight(bread: Bread) -> Int {
  spec left = hundred_percent - bread.loss

  // No loaf comes out light, and a gram less would.
  claim (result - 1) * left < bread.baked * hundred_percent <= result * left
  claim result >= 1

  (bread.baked * hundred_percent).ceil_div(hundred_percent - bread.loss)
}

pub fn fits_mixer(book: Book, bread: Bread) -> Bool {
  piece_weight(bread) + book.bowl_scrapings <= book.mixer
}

// A loaf is never split between loads, so one that's too large for the mixer is a load by itself.
pub fn most_per_load(book: Book, bread: Bread) -> Int {
  claim result >= 1
  claim if fits_mixer(book, bread) {
    result * piece_weight(bread) + book.bowl_scrapings <= book.mixer
  }

  max(1, (book.mixer - book.bowl_scrapings) / piece_weight(bread))
}

// A made load counts for the whole loaves in its dough, at today's weights.
pub fn loaves_in(book: Book, bread: Bread, total: Int) -> Int {
  claim result == whole_loaves(total, book.bowl_scrapings, piece_weight(bread))

  max(0, total - book.bowl_scrapings) / piece_weight(bread)
}

fn loaves_to_mix(book: Book, bread: Bread) -> Int {
  claim result == rest_of_order(book, bread)

  made = book.marks_of(bread.id)
  max(0, bread.ordered - made.sum(mark => loaves_in(book, bread, mark.total())))
}

// Spreads the rest of an order evenly over as few loads as will hold it.
pub fn loaves_by_load(book: Book, bread: Bread) -> List<Int> {
  claim result.sum() == rest_of_order(book, bread)
  claim every loaves in result { 0 <= loaves <= most_per_load(book, bread) }
  claim result.size == fewest_loads(book, bread)
  claim every loaves in result {
    is_rounded_part(loaves, rest_of_order(book, bread), 1, result.size)
  }

  rest = loaves_to_mix(book, bread)
  if rest == 0 { return [] }
  divide_up(rest, List.filled(rest.ceil_div(most_per_load(book, bread)), 1))
}

fn plan_loads(book: Book, bread: Bread) -> List<Bowl> {
  // What comes out of the mixer is exactly the dough that the rest of the order needs.
  claim result.sum(load => load.total - book.bowl_scrapings)
    == rest_of_order(book, bread) * piece_weight(bread)
  claim if fits_mixer(book, bread) {
    every load in result { load.total <= book.mixer }
  }

  claim result.size == fewest_loads(book, bread)
  claim every load in result {
    is_load_of(book, bread, load) and is_in_full(load.rows) and not book.is_marked(load.id)
  }

  claim planned_yield(result, bread.id, book.bowl_scrapings, piece_weight(bread))
    == rest_of_order(book, bread)
  claim result.all_distinct(load => load.id)

  // Each has the lowest number that's free.
  claim every at, load in result {
    is_next_free(book, if at == 0 { 0 } else { result[at - 1].id.load }, load.id)
  }

  piece = piece_weight(bread)
  counts = loaves_by_load(book, bread)
  var loads = List<Bowl>()
  for at, loaves in counts {
    invariant loads.sum(load => load.total - book.bowl_scrapings) == counts[..at].sum() * piece
    invariant planned_yield(loads, bread.id, book.bowl_scrapings, piece) == counts[..at].sum()
    invariant every load in loads { load.id.load <= (loads.last()?.id.load else 0) }

    total = loaves * piece + book.bowl_scrapings
    prove is_even_load(book, bread, total)
    prove whole_loaves(total, book.bowl_scrapings, piece) == loaves
    id = next_free(book, bread.id, loads.last()?.id.load else 0)
    loads.push(Bowl(id, total, weigh_up(total, bread.lines)))
  }

  loads
}

fn next_free(book: Book, formula: Id, last: Int) -> BowlId {
  claim result.formula == formula and is_next_free(book, last, result)

  var id = BowlId { formula, load: last + 1 }
  while book.is_marked(id) { id.load += 1 }

  id
}

spec fn is_next_free(book: Book, last: Int, id: BowlId) -> Bool {
  id.load > last
    and not book.is_marked(id)
    and every load in last + 1..id.load { book.is_marked(BowlId { ..id, load }) }
}

fn plan_preps(book: Book, loads: [Bowl]) -> List<Bowl> {
  claim result.size == book.preps.size
  claim every at, tub in result {
    is_planned_tub(book, book.preps[at], tub, loads) and is_in_full(tub.rows)
  }

  claim if is_well_formed(book) {
    every id: Id { total_drawn(result, :prep(id), :planned) == 0 }
  }

  var tubs = List<Bowl>()
  for prep in book.preps {
    tub = book.mark_of(BowlId { formula: prep.id })?.as_bowl() else plan_prep(book, prep, loads)
    prove if is_well_formed(book) {
      every id: Id { rows_drawn(tub.rows, :prep(id), :planned) == 0 }
    }

    tubs.push(tub)
  }

  tubs
}

fn plan_prep(book: Book, prep: Prep, loads: [Bowl]) -> Bowl {
  spec wanted = total_drawn(loads, :prep(prep.id), :planned)
  claim if wanted > 0 { result.total - book.tub_scrapings >= wanted } else { result.total == 0 }
  claim is_tub_of(prep, result)
    and is_in_full(result.rows)
    and covers_its_doughs(book, prep, result, loads)

  needed = drawn(loads, :prep(prep.id))
  total = if needed == 0 { 0 } else { needed + margin(needed, prep.spare) + book.tub_scrapings }
  Bowl(BowlId { formula: prep.id }, total, weigh_up(total, prep.lines))
}

// If the jar is low, the feed takes more flour and water, and never makes less.
pub fn plan_feed(book: Book, needed: Int) -> Bowl {
  require needed >= 0
  claim result.total - book.tub_scrapings - book.starter.kept - book.starter.to_sell
    == with_margin(needed, book.starter.spare)
  claim result.rows[0].planned <= book.starter.in_jar
  claim is_feed_of(book, result)

  starter = book.starter
  total = needed + margin(needed, starter.spare) + book.tub_scrapings + starter.set_aside()
  seed = min(usual_seed(starter, total), starter.in_jar)
  rows = [Row(starter.lines[0], seed)] + weigh_up(total - seed, starter.lines[1..])
  Bowl(BowlId { formula: starter_id }, total, rows)
}

// The old starter that a feed of `total` grams takes, if the jar has that much.
pub fn usual_seed(starter: Starter, total: Int) -> Int {
  require total >= 0
  claim 0 <= result <= total
  claim result
    == (total * starter.lines[0].percent).ceil_div(starter.lines.sum(line => line.percent))

  seed = starter.lines[0].percent
  (total * seed).ceil_div(seed + total_percent(starter.lines[1..]))
}

pub fn total_percent(lines: [Line]) -> Int { lines.sum(line => line.percent) }

pub fn margin(needed: Int, spare: Allowance) -> Int { (needed * spare).ceil_div(hundred_percent) }

fn weigh_up(total: Int, lines: [Line]) -> List<Row> {
  require total >= 0 and lines.size > 0
  claim result.size == lines.size and result.sum(row => row.planned) == total
  claim is_weighed_by_formula(total, result, lines) and is_in_full(result)

  weights = divide_up(total, lines.map(line => Int(line.percent)))
  var rows = List<Row>()
  for at, grams in weights { rows.push(Row(lines[at], grams)) }

  rows
}
