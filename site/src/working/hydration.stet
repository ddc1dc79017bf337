// Traces flour and water from the jar through each tub into the doughs, for their true hydration.
import ../rules/book { Book, Kind }
import ../rules/bowls { Bake, Bowl, BowlId, feed_id }
import ../rules/fields { Cell, cell_of, cells_of }
import ./figures { Figure, Mix, Traced }
import ./final_figures { final_total, final_weight }
import ./ledger { Ledger, Step, minus, over, plus, times }

pub fn enter_hydration(edit ledger: Ledger, book: Book, bake: Bake) {
  claim ledger.keeps(old ledger)

  feed = bake.feed
  ledger.turn_to_bowl(feed.id)
  food = feed.rows[1..].map(row => plus(final_weight(ledger, cell_of(feed, row))))
  ledger.work(:food_poured, "Fresh food poured", food)
  enter_bowl(edit ledger, feed)

  for prep in book.preps { enter_bowl(edit ledger, bake.tub(prep.id)) }

  for bread in book.breads {
    for load in bake.bowls_of(bread.id) { enter_bowl(edit ledger, load) }
  }
}

fn enter_bowl(edit ledger: Ledger, bowl: Bowl) {
  claim ledger.keeps(old ledger)

  (id, mix) = (bowl.id, Mix.bowl(bowl.id))
  ledger.turn_to_bowl(id)
  for traced in Traced.all { enter_contents(edit ledger, bowl, traced) }

  // Without flour there's no hydration to speak of, as in a soaker of seeds. The feed is just as
  // wet as it's poured, so a second figure there would only show rounding.
  if id == feed_id or ledger.number(:poured(mix, :flour)) == 0 { return }
  as_poured = [plus(:poured(mix, :water)), over(:poured(mix, :flour))]
  ledger.work(:poured_hydration(mix), "Hydration as poured", as_poured)
  in_truth = [plus(:held(mix, :water)), over(:held(mix, :flour))]
  ledger.work(:true_hydration(mix), "True hydration", in_truth)
}

fn enter_contents(edit ledger: Ledger, bowl: Bowl, traced: Traced) {
  claim ledger.keeps(old ledger)

  mix = Mix.bowl(bowl.id)
  poured = cells_of([bowl], traced.kind).map(cell => plus(final_weight(ledger, cell)))
  ledger.work(:poured(mix, traced), "{traced.title} poured", poured)

  var held: List<Step> = [plus(:poured(mix, traced))]
  for row in bowl.rows {
    cell = cell_of(bowl, row)
    steps = tucked_steps(ledger, cell, row.line.kind, traced) else continue
    ledger.work(:tucked(cell, traced), "{traced.title} inside {row.line.name}", steps)
    held.push(plus(:tucked(cell, traced)))
  }

  ledger.work(:held(mix, traced), "{traced.title} in all", held)
}

// It's none if nothing that's traced comes in with this cell.
fn tucked_steps(ledger: Ledger, cell: Cell, kind: Kind, traced: Traced) -> List<Step>? {
  (part, whole) = try makeup(ledger, kind, traced)
  if ledger.number(part) == 0 { return none }
  scoop = final_weight(ledger, cell)

  // In a tub of just flour and water, the water is all that isn't flour. Rounding each by itself
  // could make the two weigh a gram more than the scoop.
  (flour, _) = try makeup(ledger, kind, :flour)
  is_the_rest = ledger.number(flour) + ledger.number(part) == ledger.number(whole)
  if traced == :water and is_the_rest and ledger.has(:tucked(cell, :flour)) {
    return [plus(scoop), minus(:tucked(cell, :flour))]
  }

  [plus(scoop), times(part), over(whole)]
}

// How much flour or water is in something that's made here, as a part and its whole. The old
// starter is taken to be made of what it's always fed.
fn makeup(ledger: Ledger, kind: Kind, traced: Traced) -> (Figure, Figure)? {
  tub = match kind {
    :prep(formula) => BowlId { formula }
    :starter => feed_id
    :jar => return (Figure.poured(:bowl(feed_id), traced), Figure.food_poured)
    :flour | :water | :other => return none
  }

  (Figure.held(:bowl(tub), traced), final_total(ledger, tub))
}
