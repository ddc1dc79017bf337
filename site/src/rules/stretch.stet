// Whether a levain, a soaker or the starter will stretch to what a bowl asks of it.
import ./book { Kind }
import ./bowls { Bowl, Row }

pub type Verdict = this_bowl_goes_short | will_stretch

// What the card of `bowl` says about the tub that `row` draws on, if anything. `bowls` are all that
// may share that tub.
pub fn verdict_on(row: Row, bowl: Bowl, bowls: [Bowl], is_overdrawn: Bool) -> Verdict? {
  spec kind = row.line.kind
  spec is_enough = has_its_need(bowl, kind) and every other in bowls { has_its_need(other, kind) }

  // She's never told that a tub will stretch while any bowl goes without it.
  claim if result == :will_stretch { is_enough and not is_overdrawn }

  if not row.line.kind.is_made() { return none }
  if row.shortfall() > 0 { return :this_bowl_goes_short }
  if row.wanted > row.planned and not is_overdrawn { :will_stretch } else { none }
}

// It isn't planned short of that tub, and can be topped up to its plan.
spec fn has_its_need(bowl: Bowl, kind: Kind) -> Bool {
  every row in bowl.rows {
    row.line.kind != kind or (row.needed else 0) <= row.planned <= row.target
  }
}
