// Whether a levain, a soaker or the starter will stretch to what a bowl asks of it.
import ../book { Book, Kind }
import ../bowls { Bake, Bowl, Row }
import ../promises/rescues { gets_all_it_wants }
import ../promises/supplies { has_given_too_much }
import ./overdrafts { is_overdrawn }

// The first is about the bowl itself, and the second about the other bowls that draw on the tub.
pub type Verdict = short_in_additions | others_short_of_need | will_stretch

// What the card of `bowl` says about the tub that `row` draws on, if anything.
pub fn verdict_on(row: Row, bowl: Bowl, book: Book, bake: Bake) -> Verdict? {
  require bowl.rows.has(row)
  spec kind = row.line.kind
  spec is_enough = has_its_need(bowl, kind)
    and every other in bake.bowls { has_its_need(other, kind) }
  spec has_overdraft = has_given_too_much(book, bake, kind)

  // She's never told that a tub will stretch while any bowl goes without it.
  claim if result == :will_stretch { is_enough and not has_overdraft }

  // A bowl that goes short says only that. One that's rescued in full is told just when others go
  // without, however the tub stands.
  spec gets_its_rescue = kind.is_from_tub() and is_rescued_in_full(bowl, kind)
  claim (result == :short_in_additions) == (kind.is_from_tub() and row.target < row.wanted)
  claim (result == :others_short_of_need) == (gets_its_rescue and not is_enough)
  claim (result == :will_stretch)
    == (gets_its_rescue and is_enough and not has_overdraft and row.wanted > row.planned)

  if not row.line.kind.is_from_tub() { return none }
  if row.short_in_additions() > 0 { return :short_in_additions }
  if not is_rescued_in_full(bowl, row.line.kind) { return none }
  if any_is_short_of_need(bake.bowls, row.line.kind) { return :others_short_of_need }
  if row.wanted == row.planned or is_overdrawn(book, bake, row.line.kind) { return none }
  :will_stretch
}

// It's overpoured and draws on that tub, and goes short of it in neither its plan nor its rescue.
pub fn is_rescued_in_full(bowl: Bowl, kind: Kind) -> Bool {
  spec is_over = any row in bowl.rows { (row.written else 0) > row.planned }
  spec draws_on_it = any row in bowl.rows { row.line.kind == kind }
  claim if kind.is_from_tub() {
    result
      == (is_over and draws_on_it and has_its_need(bowl, kind) and gets_all_it_wants(bowl, kind))
  }

  bowl.rows.any(row => row.is_overpoured())
    and bowl.rows.any(row => row.line.kind == kind)
    and bowl.rows.all(
      row => row.line.kind != kind or (row.short_in_plan() == 0 and row.short_in_additions() == 0)
    )
}

pub fn any_is_short_of_need(bowls: [Bowl], kind: Kind) -> Bool {
  bowls.any(bowl => {
    bowl.rows.any(row => row.line.kind == kind and row.short_of_need() > 0)
  })
}

// It isn't planned short of that tub, and can be topped up to its plan.
pub spec fn has_its_need(bowl: Bowl, kind: Kind) -> Bool {
  every row in bowl.rows {
    row.line.kind != kind or (row.needed else 0) <= row.planned <= row.target
  }
}
