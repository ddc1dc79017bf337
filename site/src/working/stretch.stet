// Explains how short the other bowls go, for a card that says that a tub won't stretch to them.
import ../rules/additions/stretch { any_is_short_of_need, is_rescued_in_full }
import ../rules/book { Book, Kind }
import ../rules/bowls { Bowl, BowlId, feed_id, rows_drawn }
import ../rules/fields { cell_of }
import ./entered {
  rows_short_of_need, shows_others_short, shows_outcome, shows_short_in_plan, shows_short_in_top_up,
  shows_weights,
}
import ./ledger { Ledger, minus, plus }
import ./tallies { tallied }

pub fn enter_others_short(edit ledger: Ledger, book: Book, bowls: [Bowl]) {
  proved require every bowl in bowls { is_entered(ledger, bowl) }
  claim ledger.keeps(old ledger) and shows_others_short(ledger, bowls, :starter)
  claim every prep in book.preps { shows_others_short(ledger, bowls, :prep(prep.id)) }

  enter_others_short_of(edit ledger, feed_id, :starter, bowls)
  for prep in book.preps {
    invariant ledger.keeps(old ledger) and shows_others_short(ledger, bowls, :starter)

    enter_others_short_of(edit ledger, BowlId { formula: prep.id }, :prep(prep.id), bowls)
  }
}

spec fn is_entered(ledger: Ledger, bowl: Bowl) -> Bool {
  shows_weights(ledger, bowl) and shows_short_in_plan(ledger, bowl) and shows_outcome(ledger, bowl)
}

fn enter_others_short_of(edit ledger: Ledger, tub: BowlId, kind: Kind, bowls: [Bowl]) {
  proved require kind.is_from_tub() and every bowl in bowls { is_entered(ledger, bowl) }
  claim ledger.keeps(old ledger) and shows_others_short(ledger, bowls, kind)

  // Pencil lists every figure that changes, so this is left out unless a card shows it.
  if not (any_is_short_of_need(bowls, kind) and bowls.any(it => is_rescued_in_full(it, kind))) {
    return
  }

  for at, bowl in bowls {
    invariant ledger.keeps(old ledger)
    invariant every done in bowls[..at] { shows_short_top_ups(ledger, done, kind) }

    enter_short_top_ups(edit ledger, bowl, kind)
  }

  ledger.turn_to_bowl(tub)
  steps = tallied(ledger, [], :plus_short_of_need, bowls, kind)
  prove every bowl in bowls {
    rows_drawn(bowl.rows, kind, :short_of_need) == rows_short_of_need(bowl.rows, kind)
  }

  ledger.work(:others_short(kind), "Short in plans and top-ups", steps)
}

spec fn shows_short_top_ups(ledger: Ledger, bowl: Bowl, kind: Kind) -> Bool {
  every row in bowl.rows {
    row.line.kind != kind or shows_short_in_top_up(ledger, cell_of(bowl, row), row)
  }
}

fn enter_short_top_ups(edit ledger: Ledger, bowl: Bowl, kind: Kind) {
  proved require is_entered(ledger, bowl)
  claim ledger.keeps(old ledger) and shows_short_top_ups(ledger, bowl, kind)

  for at, row in bowl.rows {
    invariant ledger.keeps(old ledger)
    invariant every done in bowl.rows[..at] {
      done.line.kind != kind or shows_short_in_top_up(ledger, cell_of(bowl, done), done)
    }

    if row.draw(kind, :short_in_top_up) == 0 { continue }
    (cell, name) = (cell_of(bowl, row), "{row.line.name} short in the top-up")
    ledger.turn_to_bowl(bowl.id)
    missing = [plus(:weight(cell)), minus(:target(cell))]
    ledger.record(:short_in_top_up(cell), name, row.short_in_top_up(), missing)
  }
}
