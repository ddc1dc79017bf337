// Explains what's spare of a tub, and which top-ups and rescues get it.
import ../rules/additions/turns { Turn, is_queue_of }
import ../rules/book { Kind }
import ../rules/bowls { Bowl, BowlId, drawn, no_row_draws_any, total_drawn }
import ../rules/promises/supplies { is_served, spare_of }
import ./entered { shows_extras, shows_top_ups, shows_weights, shows_writing }
import ./figures { Figure }
import ./ledger { Ledger, Step, minus, plus }
import ./queue { enter_extras, enter_queue }
import ./sums { later_entries_change_no_sum, value_in }
import ./tallies { tallied }
import ./top_ups { enter_top_ups }

// Enters what's spare of one kind of thing, who gets it, and what's left. `supply` comes to what
// the tub has for the bowls, and `planned` is the figure for what they're planned to take.
pub fn enter_rations(
  edit ledger: Ledger,
  tub: BowlId,
  kind: Kind,
  supply: [Step],
  planned: Figure,
  bowls: [Bowl],
  queue: [Turn],
) {
  spec in_all = value_in((old ledger).entries, supply).top
  spec spare = spare_of(bowls, kind, in_all)
  proved require ledger.comes_to(supply, in_all) and is_served(bowls, queue, kind, in_all)
  proved require planned.unit() == :grams
    and ledger.shown(planned) == total_drawn(bowls, kind, :planned)
  proved require is_queue_of(bowls, queue)
  proved require every bowl in bowls { shows_weights(ledger, bowl) and shows_writing(ledger, bowl) }
  claim ledger.keeps(old ledger) and shows_rations(ledger, bowls, kind)
  claim ledger.shown(:spare(kind)) == spare
  claim ledger.shown(:left(kind)) == spare - total_drawn(bowls, kind, :extra)

  steps = if drawn(bowls, kind, :short_in_top_up) > 0 {
    enter_top_ups(edit ledger, tub, kind, supply, bowls)
  } else {
    proof no_row_draws_any(bowls, kind, :short_in_top_up)
    unplanned = supply + [minus(planned)]
    prove ledger.comes_to(unplanned, in_all - total_drawn(bowls, kind, :planned))
    tallied(ledger, unplanned, :less_over, bowls, kind)
  }

  spec topped = ledger
  prove ledger.comes_to(steps, spare) and every bowl in bowls { shows_top_ups(ledger, bowl, kind) }
  ledger.turn_to_bowl(tub)
  proof later_entries_change_no_sum(ledger.entries, topped.entries, steps)
  name = if kind == :jar { "Spare in the jar" } else { "Spare" }
  ledger.work(:spare(kind), name, steps)

  enter_queue(edit ledger, bowls, queue, kind)

  spec served = ledger
  var left: List<Step> = [plus(:spare(kind))]
  for at in 0..bowls.size {
    invariant ledger.keeps(served)
      and every done in bowls[..at] { shows_extras(ledger, done, kind) }
    invariant ledger.comes_to(left, spare - total_drawn(bowls[..at], kind, :extra))

    enter_extras(edit ledger, bowls, at, queue, kind, edit left)
  }

  ledger.turn_to_bowl(tub)
  ledger.work(:left(kind), "{name} after any rescues", left)
}

pub spec fn shows_rations(ledger: Ledger, bowls: [Bowl], kind: Kind) -> Bool {
  every bowl in bowls {
    shows_top_ups(ledger, bowl, kind) and shows_extras(ledger, bowl, kind)
  }
}
