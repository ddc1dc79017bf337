import json
import unicode
import ../rules/book { Grams, Kind, starter_id }
import ../rules/bowls { Bowl, BowlId }
import ../rules/day { Day }
import ../rules/drawn_days { Choice, any_edits, day_after }
import ../rules/fields { Field, cell_of }
import ../rules/sample { baguette, bakery, country, white_levain }
import ../rules/sample_days { poured }
import ./audit { faults }
import ./stores { still_to_weigh }

test "every figure of the plan is what its steps come to" {
  var book = bakery()
  book.breads[each(0, 3)].ordered = each(0, 1, 16, 999)
  book.starter.in_jar = each(1, 250)
  expect faults(Sheet(book, []).ledger) == []
}

test "the day's totals" {
  ledger = Sheet(bakery(), []).ledger
  expect ledger.number(:all_loaves) == 47 + 80 + 24 + 16 + 20
  expect ledger.number(:all_dough) == 133_961 and ledger.number(:all_loads) == 6
  expect ledger.number(:all_levain) == 12_522 + 5_104
  expect ledger.number(:all_soaker) == 3_604 + 3_315
}

test "a rescue's figures, for 10,000 g of water where 9,195 g was planned" {
  ledger = Sheet(bakery(), [poured(country, "Water", 10_000)]).ledger
  load = BowlId { formula: country }
  expect ledger.number(:target_total(load)) == 11_805 + 2_083 + 10_000 + 2_777 + 305
  expect ledger.number(:surplus(load)) == 26_970 - 24_802
  expect ledger.number(:spare_loaves(load)) == 2
  expect ledger.number(:left(:prep(white_levain))) == 364 - 223
}

test "every figure is what its steps come to, with a rescue at each stage" (
  water: Grams,
  levain: Grams,
  flour: Grams,
  feed: Grams,
) {
  weighings = [
    poured(baguette, "Water", water),
    poured(country, "White levain", levain),
    poured(country, "Salt", 300),
    poured(white_levain, "White flour", flour),
    poured(starter_id, "White flour", feed),
  ]
  expect faults(Sheet(bakery(), weighings).ledger) == []
}

test "after any edits, the day can be saved and every figure is what its steps come to" (
  steps: List<Choice>,
) {
  set_time_limit(120s)
  today = day_after(steps, any_edits)
  expect Day.read(json.encode(today)) == today
  expect faults(Sheet(today.book, today.weighings).ledger) == []
}

test "after any edits, no rescue overdraws a tub, or goes short while it has some" (
  steps: List<Choice>,
) {
  set_time_limit(120s)
  today = day_after(steps, any_edits)
  sheet = Sheet(today.book, today.weighings)
  rows = sheet.bake.feed.rows + sheet.bake.bowls.flat_map(bowl => bowl.rows)
  for kind in today.book.preps.map(prep => Kind.prep(prep.id)) + [Kind.starter, :jar] {
    left = sheet.ledger.number(:left(kind))
    takers = rows.filter(row => row.line.kind == kind)
    if left > 0 { expect takers.all(row => row.short_in_additions() == 0) }
    if left < 0 {
      expect takers.all(row => row.to_add() == 0)

      // Only an overpour can overdraw it, or all that's planned being in the bowls already, or
      // the tub going short itself.
      ends_short =
        kind is :prep(id) and sheet.bake.tub(id).target_total() < sheet.bake.tub(id).total
      is_overtaken = (kind == :jar or sheet.ledger.has(:remainder(kind)))
        and takers.all(row => row.is_made() or row.planned == (row.written else 0))
      expect takers.any(row => row.is_overpoured()) or is_overtaken or ends_short
    }
  }
}

test "the stores take no notice of capitals" {
  var book = bakery()
  book.breads[1].lines[3].name = "SALT"
  expect Sheet(book, []).ledger.number(:stores("salt")) == 1_492
}

// The proofs hold each figure to its steps. These check the figures whose steps could be wrong.
test "after any edits, the stores, the totals and the spare dough are what the bowls come to" (
  steps: List<Choice>,
) {
  set_time_limit(120s)
  today = day_after(steps, any_edits)
  Sheet { bake, ledger } = Sheet(today.book, today.weighings)
  var to_weigh = Map<Text, Int>()
  var sacks = Map<Text, Int>(), dough = 0, loads = 0, levain = 0, soaker = 0
  for bowl in [bake.feed] + bake.bowls {
    for row in bowl.rows {
      if row.line.kind is :flour | :water | :other and row.target > 0 {
        sacks.get_or_insert(unicode.name_key(row.line.name), 0) += row.target
        to_weigh.get_or_insert(unicode.name_key(row.line.name), 0) += if today.book.is_marked(
          bowl.id
        ) {
          0
        } else {
          row.target
        }
      }
    }

    surplus = bowl.rows.sum(row => row.target - row.planned)
    if bowl.has_writing() { expect ledger.number(:surplus(bowl.id)) == surplus }
    if today.book.bread(bowl.id.formula) is some(bread) {
      dough += bowl.total
      loads += 1
      if bowl.has_writing() {
        expect ledger.number(:spare_loaves(bowl.id))
          == max(0, surplus) / ledger.number(:piece(bread.id))
      }
    } else if bowl.rows.any(row => row.line.kind == :starter) {
      levain += bowl.total
    } else if bowl.id != bake.feed.id {
      soaker += bowl.total
    }
  }

  var listed = Map<Text, Int>()
  for figure, working in ledger.entries {
    if figure is :stores(name) { listed[name] = working.amount.number }
  }

  expect listed == sacks
  for name, grams in to_weigh { expect ledger.number(still_to_weigh(ledger, name)) == grams }

  expect ledger.number(:all_dough) == dough and ledger.number(:all_loads) == loads
  expect ledger.number(:all_levain) == levain and ledger.number(:all_soaker) == soaker
}

// The flour or water in a bowl, traced back to the jar with no rounding.
fn traced_in(bake: Bake, bowl: Bowl, kind: Kind) -> F64 {
  var grams = 0.0
  for row in bowl.rows {
    share = match row.line.kind {
      :prep(id) => traced_in(bake, bake.tub(id), kind) / F64(bake.tub(id).target_total())
      :starter => traced_in(bake, bake.feed, kind) / F64(bake.feed.target_total())
      :jar => F64(bowl.rows.filter(it => it.line.kind == kind).sum(it => it.target))
        / F64(bowl.target_total() - row.target)
      else => if row.line.kind == kind { 1.0 } else { 0.0 }
    }

    grams += F64(row.target) * share
  }

  grams
}

test "flour and water are traced to within rounding, however wet the starter and the levain" (
  feed_water: u8,
  levain_water: u8,
  slips: List<(u8, u8, u8)>,
) {
  set_time_limit(120s)
  var book = bakery()
  book.starter.lines[2].percent = (20 + Int(feed_water)) * 100
  book.preps[0].lines[1].percent = (20 + Int(levain_water)) * 100
  plan = work_out(book, [])
  bowls = [plan.feed] + plan.bowls
  var weighings = List<Weighing>()
  for (which_bowl, which_row, percent) in slips {
    bowl = bowls[Int(which_bowl) % bowls.size]
    row = bowl.rows[Int(which_row) % bowl.rows.size]

    // A scoop that's larger than its tub would multiply the tub's rounding.
    if row.line.kind.is_from_tub() { continue }
    weighings.push(Weighing {
      bowl: bowl.id,
      line: row.line.id,
      grams: row.planned * percent / 100,
    })
  }

  Sheet { bake, ledger } = Sheet(book, weighings)
  for bowl in bake.bowls {
    (flour, water) =
      (ledger.number(:held(:bowl(bowl.id), :flour)), ledger.number(:held(:bowl(bowl.id), :water)))

    // That's half a gram each for the jar, the starter, a levain and a soaker.
    expect (F64(flour) - traced_in(bake, bowl, :flour)).abs() <= 2.0
    expect (F64(water) - traced_in(bake, bowl, :water)).abs() <= 2.0
    if flour > 0 {
      expect ledger.number(:true_hydration(:bowl(bowl.id))) == (2_000 * water + flour) / (2 * flour)
    }
  }
}

test "typing in any box of the book changes that box, and no other" {
  today = Day { book: bakery() }
  before = Sheet(today.book, []).ledger
  for figure, working in before.entries {
    :typed(field) = figure else continue
    after = Sheet(today.after([:set(field, working.amount.number + 1)]).book, []).ledger
    for other, was in before.entries {
      if other is not :typed(_) { continue }
      expect after.number(other) - was.amount.number == if other == figure { 1 } else { 0 }
    }
  }
}

test "a rescue is worked from her overpour, however its additions are written down" (
  which_bowl: u8,
  which_row: u8,
  too_much: u8,
  is_by_hand: Bool,
) {
  plan = work_out(bakery(), [])
  bowls = [plan.feed] + plan.bowls
  bowl = bowls[Int(which_bowl) % bowls.size]
  slip = bowl.rows[Int(which_row) % bowl.rows.size]
  overpour = Field.written(cell_of(bowl, slip))
  var today = Day { book: bakery() }.after([:set(overpour, slip.planned + 1 + too_much)])
  rescued = work_out(today.book, today.weighings).bowl(bowl.id) else panic("the plan is the same")
  for row in rescued.rows.filter(it => it.to_add() > 0) {
    cell = cell_of(bowl, row)
    today.apply(
      if is_by_hand { :set(:written(cell), row.target) } else { :top_up(cell, row.target) }
    )
  }

  ledger = Sheet(today.book, today.weighings).ledger
  for row in bowl.rows {
    expect ledger.sources(:wanted(cell_of(bowl, row)))[0] == :typed(overpour)
  }
}
