// A bowl is anything that's weighed up in one go: a mixer load, a levain, a soaker or the feed.
import json { Json }
import ./additions/turns { Turn }
import ./book { Grams, Id, Kind, Line, starter_id }

// Loads count from 1, and only a bread has more than one.
pub data BowlId { formula: Id, load: Int = 1 }
pub BowlId is Json

pub const feed_id = BowlId { formula: starter_id }

// One ingredient of a bowl. `needed` is its part of the formula, and none once the bowl is made.
// That's what's planned, unless a made tub is short. `written` is the actual weight, if she has
// written one in its box. If that `is_over_share` of a made tub, the box keeps it. `wanted` is what
// the formula asks for after any overpour, and `target` is as much of that as can be had.
pub type Row {
  pub readonly line: Line,
  pub readonly needed: Int?,
  pub readonly planned: Int,
  pub readonly written: Grams?,
  pub readonly is_over_share: Bool = false,
  pub readonly wanted: Int,
  pub readonly target: Int,
}
  claim 0 <= @planned <= @wanted
  // Nothing ever has to come out, whether it went in as planned or as she wrote.
  claim (@written else @planned) <= @target <= @wanted
  // Only what comes from the stores grows to make up for a shortage.
  claim if @needed is some(grams) {
    grams >= if @line.kind.is_from_tub() { @planned } else { 0 }
  }

pub fn Row.new(line: Line, grams: Int) -> Row {
  proved require grams >= 0

  Row { line, needed: grams, planned: grams, written: none, wanted: grams, target: grams }
}

pub fn Row.already_made(line: Line, grams: Int) -> Row {
  proved require grams >= 0

  Row { ..Row(line, grams), needed: none }
}

// Whether its bowl is marked as made.
pub fn Row.is_made(self) -> Bool { @needed is none }

pub fn Row.planned_at(self, grams: Int) -> Row {
  proved require grams >= 0 and (not @line.kind.is_from_tub() or grams <= (@needed else 0))

  least = max(grams, @written else 0)
  Row { ..self, planned: grams, wanted: least, target: least }
}

// Whether it takes a share of what a made tub has left, and hasn't had its weight already.
pub fn Row.is_sharing(self) -> Bool { not @is_made() and not @is_over_share }

// A box that holds more than its share is planned at what it holds, up to its full need.
pub fn Row.keeping_its_box(self) -> Row {
  if not (@is_sharing() and @is_overpoured()) { return self }
  Row { ..@planned_at(min(@in_bowl(), @needed else 0)), is_over_share: true }
}

pub fn Row.from_tubs(self) -> Int {
  if @line.kind.is_from_tub() { @planned } else { 0 }
}

pub fn Row.stores_percent(self) -> Int {
  if @line.kind.is_from_tub() { 0 } else { @line.percent }
}

pub fn Row.with_written(self, written: Grams?) -> Row {
  least = max(@planned, written else 0)
  Row { ..self, written, wanted: least, target: least }
}

// The row with that in its box, before any made tub is shared out.
pub fn Row.before_sharing(self, written: Grams?) -> Row {
  Row { ..@with_written(written), is_over_share: false }
}

pub fn Row.raised_to(self, grams: Int) -> Row {
  wanted = max(@wanted, grams)
  Row { ..self, wanted, target: wanted }
}

// Sets what's to be added to the bowl.
pub fn Row.rationed_to(self, grams: Int) -> Row {
  proved require 0 <= grams <= @wanted - @in_bowl()

  Row { ..self, target: @in_bowl() + grams }
}

// A box that's empty is taken to have been weighed as planned.
pub fn Row.in_bowl(self) -> Int { @written else @planned }

// What's certainly in the bowl, because she wrote that or marked it as made.
pub fn Row.known_weight(self) -> Int {
  if @is_made() { @planned } else { @written else 0 }
}

pub fn Row.to_add(self) -> Int {
  claim result >= 0
  claim (@written else @planned) + result == @target

  @target - @in_bowl()
}

pub fn Row.is_overpoured(self) -> Bool { @in_bowl() > @planned }

// Whether that weight would be an overpour in its box. Of a made tub, only what's beyond its full
// need is.
pub fn Row.is_too_much(self, grams: Grams?) -> Bool { (grams else 0) > @planned + @short_in_plan() }

// What no rescue may take. A row that's only partly weighed is still owed its planned weight.
pub fn Row.spoken_for(self) -> Int { max(@planned, @in_bowl()) }

// Whether a rescue wants more of something that there's only so much of.
pub fn Row.needs_ration(self) -> Bool { @line.kind.is_from_tub() and @wanted > @spoken_for() }

// What it would have to come to, with this as the worst overpour in its bowl.
pub fn Row.to_match(self, overpour: Row?) -> Int {
  lead = overpour else return @spoken_for()
  max(@spoken_for(), (lead.written else 0) * @line.percent / lead.line.percent)
}

// What a top-up asks for, to bring it to its planned weight.
pub fn Row.underpour(self) -> Int { @spoken_for() - @in_bowl() }

// What a rescue adds, beyond what's spoken for.
pub fn Row.extra(self) -> Int { max(0, @target - @spoken_for()) }

// A row can go short of its tub at three points. First, a made tub may not cover what it needs.
pub fn Row.short_in_plan(self) -> Int {
  if @line.kind.is_from_tub() { (@needed else @planned) - @planned } else { 0 }
}

// Then any tub may have too little left to top the row up to its plan.
pub fn Row.short_in_top_up(self) -> Int { max(0, @spoken_for() - @target) }

// Last, it may have too little for a rescue. This counts the top-up and the rescue together.
pub fn Row.short_in_additions(self) -> Int { @wanted - @target }

// The first two together, which leaves out whatever more a rescue wants.
pub fn Row.short_of_need(self) -> Int { @short_in_plan() + @short_in_top_up() }

// `total` is what the plan has it make.
pub type Bowl { pub readonly id: BowlId, pub readonly total: Int, pub readonly rows: List<Row> }
  // The ingredients add up to what they make.
  claim @rows.sum(row => row.planned) == @total

pub fn Bowl.new(id: BowlId, total: Int, take rows: List<Row>) -> Bowl {
  proved require rows.sum(row => row.planned) == total

  Bowl { id, total, rows }
}

// What it makes in the end, with any rescue, and without what it goes short.
pub fn Bowl.target_total(self) -> Int { @rows.sum(row => row.target) }

pub fn Bowl.is_short_in_plan(self) -> Bool { @rows.any(row => row.short_in_plan() > 0) }

pub fn Bowl.has_writing(self) -> Bool { @rows.any(row => row.written is not none) }

pub fn Bowl.has_additions(self) -> Bool { @rows.any(row => row.to_add() > 0) }

// The parts of a row's weight that are added up over a tub. Its target is the first three, less
// what it's short in a top-up. The last four are only for the sharing of a made tub.
pub type Part =
  | planned           // What's under Weigh.
  | over              // What was poured above the plan.
  | extra             // What a rescue adds.
  | under             // What a top-up asks for.
  | short_in_top_up   // As much of that as can't be had.
  | short_of_need     // That, and what it's short in the plan.
  | in_bowl           // What's written, or else what's planned.
  | poured            // What's certainly in the bowl by now.
  | taken             // What a made bowl holds, or a box that's over its share.
  | short_over_share  // What such a box is still short of its need.
  | asked             // What any other row needs.
  | share             // What that row is planned at.

pub fn Row.draw(self, kind: Kind, part: Part) -> Int {
  claim result >= 0

  if @line.kind != kind { return 0 }
  match part {
    :planned => @planned
    :over => @spoken_for() - @planned
    :extra => @extra()
    :under => @underpour()
    :short_in_top_up => @short_in_top_up()
    :short_of_need => @short_of_need()
    :in_bowl => @in_bowl()
    :taken => if @is_sharing() { 0 } else { @known_weight() }
    :short_over_share => if @is_over_share { @short_in_plan() } else { 0 }
    :asked => if @is_sharing() { @needed else 0 } else { 0 }
    :share => if @is_sharing() { @planned } else { 0 }
    :poured => @known_weight()
  }
}

// The claims about tubs add up `draw`, so here is what it means.
pub proof fn draws_make_up_the_target(row: Row, kind: Kind) {
  spec taken = row.draw(kind, :planned) + row.draw(kind, :over) + row.draw(kind, :extra)
  claim taken - row.draw(kind, :short_in_top_up)
    == if row.line.kind == kind { row.target } else { 0 }
  claim row.draw(row.line.kind, :planned) == row.planned
  claim [Part.taken, :asked, :share].map(part => row.draw(row.line.kind, part))
    == match row.needed {
      none => [row.planned, 0, 0]
      some(_) if row.is_over_share => [row.written else 0, 0, 0]
      some(grams) => [0, grams, row.planned]
    }

  claim row.draw(row.line.kind, :over) == max(0, (row.written else 0) - row.planned)
  claim row.draw(row.line.kind, :short_over_share)
    == if row.is_over_share and row.line.kind.is_from_tub() {
      (row.needed else row.planned) - row.planned
    } else {
      0
    }

  claim row.draw(row.line.kind, :under) == max(0, row.planned - (row.written else row.planned))
  claim row.draw(row.line.kind, :in_bowl) == (row.written else row.planned)
  claim row.draw(row.line.kind, :poured)
    == if row.needed is none { row.planned } else { row.written else 0 }
}

pub fn Bowl.draw(self, kind: Kind, part: Part) -> Int {
  claim result == rows_drawn(@rows, kind, part)

  @rows.sum(row => row.draw(kind, part))
}

// How much of one kind of thing the bowls take between them.
pub fn drawn(bowls: [Bowl], kind: Kind, part: Part = :planned) -> Int {
  claim result == total_drawn(bowls, kind, part)

  bowls.sum(bowl => bowl.draw(kind, part))
}

// The same sums for claims, in which they can't overflow.
pub spec fn total_drawn(bowls: [Bowl], kind: Kind, part: Part) -> Int {
  claim result >= 0

  bowls.sum(bowl => rows_drawn(bowl.rows, kind, part))
}

pub spec fn rows_drawn(rows: [Row], kind: Kind, part: Part) -> Int {
  claim result >= 0

  rows.sum(row => row.draw(kind, part))
}

pub proof fn bowls_hold_their_draws(bowls: [Bowl], kind: Kind) {
  spec spoken_for = total_drawn(bowls, kind, :planned) + total_drawn(bowls, kind, :over)
  claim total_drawn(bowls, kind, :in_bowl) == spoken_for - total_drawn(bowls, kind, :under)

  prove every bowl in bowls {
    rows_drawn(bowl.rows, kind, :in_bowl) + rows_drawn(bowl.rows, kind, :under)
      == rows_drawn(bowl.rows, kind, :planned) + rows_drawn(bowl.rows, kind, :over)
  }
}

pub proof fn no_row_draws_any(bowls: [Bowl], kind: Kind, part: Part) {
  require total_drawn(bowls, kind, part) == 0
  claim every bowl in bowls {
    every row in bowl.rows { row.draw(kind, part) == 0 }
  }
}

// `bowls` has the mixer loads, the levains and the soakers, and those that draw on one tub are in
// the sheet's order. `queue` has their turns at every tub, and `feed_queue` has the feed's at the
// jar.
pub data Bake { feed: Bowl, bowls: List<Bowl>, feed_queue: List<Turn> = [], queue: List<Turn> = [] }

pub fn Bake.bowl(self, id: BowlId) -> Bowl? {
  claim if result is some(found) {
    found.id == id and (found == @feed or @bowls.has(found))
  } else {
    @feed.id != id and every bowl in @bowls { bowl.id != id }
  }

  if id == @feed.id { @feed } else { @bowls.first_where(bowl => bowl.id == id) }
}

// A formula's bowls, in the order that they're mixed.
pub fn Bake.bowls_of(self, formula: Id) -> List<Bowl> {
  claim if formula != @feed.id.formula {
    is_permutation(result, @bowls.filter(bowl => bowl.id.formula == formula))
  }

  if formula == @feed.id.formula { return [@feed] }
  @bowls.filter(bowl => bowl.id.formula == formula).sorted_by(bowl => bowl.id.load)
}

// The one bowl of a levain, a soaker or the starter.
pub fn Bake.tub(self, formula: Id) -> Bowl {
  claim if formula != @feed.id.formula { result.id.formula == formula and @bowls.has(result) }

  @bowls_of(formula)[0]
}
