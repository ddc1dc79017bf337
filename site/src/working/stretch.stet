// Explains how short the other bowls go, for a card that says that a tub won't stretch to them.
import ../rules/additions/stretch { any_is_short_of_need, is_rescued_in_full }
import ../rules/book { Book, Kind }
import ../rules/bowls { Bowl, BowlId, feed_id }
import ../rules/fields { cell_of }
import ./entered {
  rows_short_of_need, shows_others_short, shows_outcome, shows_short_in_plan, shows_weights,
}
import ./ledger { Ledger, Step, minus, plus }
import ./sums { later_entries_change_no_sum, value_in }

pub fn enter_others_short(edit ledger: Ledger, book: Book, bowls: [Bowl]) {
  proved require every bowl in bowls { is_entered(ledger, bowl) }
  claim ledger.keeps(old ledger) and shows_others_short(ledger, bowls, :starter)
  claim every prep in book.preps { shows_others_short(ledger, bowls, :prep(prep.id)) }

  enter_others_short_of(edit ledger, feed_id, :starter, bowls)
  for at, prep in book.preps {
    invariant ledger.keeps(old ledger) and shows_others_short(ledger, bowls, :starter)
    invariant every done in book.preps[..at] { shows_others_short(ledger, bowls, :prep(done.id)) }

    enter_others_short_of(edit ledger, BowlId { formula: prep.id }, :prep(prep.id), bowls)
  }
}

spec fn is_entered(ledger: Ledger, bowl: Bowl) -> Bool {
  shows_weights(ledger, bowl) and shows_short_in_plan(ledger, bowl) and shows_outcome(ledger, bowl)
}

fn enter_others_short_of(edit ledger: Ledger, tub: BowlId, kind: Kind, bowls: [Bowl]) {
  proved require kind.is_from_tub() and every bowl in bowls { is_entered(ledger, bowl) }
  claim ledger.keeps(old ledger) and shows_others_short(ledger, bowls, kind)

  // Pencil lists every figure that changes, so this is left out unless a card shows it.
  if not (any_is_short_of_need(bowls, kind) and bowls.any(it => is_rescued_in_full(it, kind))) {
    return
  }

  var steps = List<Step>()
  for at, bowl in bowls {
    invariant ledger.keeps(old ledger)
    invariant ledger.comes_to(steps, bowls[..at].sum(done => rows_short_of_need(done.rows, kind)))

    enter_short_of_need(edit ledger, bowl, kind, edit steps)
  }

  spec before = ledger
  ledger.turn_to_bowl(tub)
  proof later_entries_change_no_sum(ledger.entries, before.entries, steps)
  ledger.work(:others_short(kind), "Short in plans and top-ups", steps)
}

// Enters what a bowl's top-ups go short, and adds that to `steps` with what it's planned short.
fn enter_short_of_need(edit ledger: Ledger, bowl: Bowl, kind: Kind, edit steps: List<Step>) {
  spec so_far = value_in((old ledger).entries, old steps).top
  proved require kind.is_from_tub() and is_entered(ledger, bowl) and ledger.comes_to(steps, so_far)
  claim ledger.keeps(old ledger)
    and ledger.comes_to(steps, so_far + rows_short_of_need(bowl.rows, kind))

  for at, row in bowl.rows {
    invariant ledger.keeps(old ledger)
    invariant ledger.comes_to(steps, so_far + rows_short_of_need(bowl.rows[..at], kind))

    if row.line.kind != kind { continue }
    cell = cell_of(bowl, row)
    if row.short_in_plan() > 0 { steps.push(plus(:short_in_plan(cell))) }
    if row.short_in_top_up() == 0 { continue }
    spec before = ledger
    ledger.turn_to_bowl(bowl.id)
    missing = [plus(:weight(cell)), minus(:target(cell))]
    ledger.record(
      :short_in_top_up(cell),
      "{row.line.name} short in the top-up",
      row.short_in_top_up(),
      missing,
    )
    proof later_entries_change_no_sum(ledger.entries, before.entries, steps)
    steps.push(plus(:short_in_top_up(cell)))
  }
}
