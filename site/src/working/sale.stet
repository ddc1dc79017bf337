// Explains the starter that's potted up for the shop.
import ../rules/bake { starter_to_pot }
import ../rules/book { Book }
import ../rules/bowls { Bake, Bowl, rows_drawn, total_drawn }
import ../rules/fields { cell_of }
import ../rules/promises/supplies { tub_gives }
import ./entered { shows_bakehouse, shows_outcome, shows_sale, shows_weights, shows_writing }
import ./ledger { Ledger, Step, at_most, minus, not_below_zero, plus }
import ./sums { value_in }
import ./tub_supply { usable_steps }

// Enters the weight to pot up for the shop, and any of its order that can't be had.
pub fn enter_sale(edit ledger: Ledger, book: Book, bake: Bake) {
  spec unkept = tub_gives(book, bake.feed) - book.starter.kept
  proved require shows_bakehouse(ledger, book) and shows_weights(ledger, bake.feed)
  proved require shows_writing(ledger, bake.feed) and shows_outcome(ledger, bake.feed)
  proved require every bowl in bake.bowls { shows_writing(ledger, bowl) }
  claim ledger.keeps(old ledger) and shows_sale(ledger, book, bake)

  ledger.turn_to_bowl(bake.feed.id)
  supply = usable_steps(ledger, book, bake.feed) + [minus(:typed(:kept))]
  steps = less_starter_poured(ledger, supply, bake.bowls) + [not_below_zero()]
  prove ledger.comes_to(steps, max(0, unkept - total_drawn(bake.bowls, :starter, :poured)))
  grams = starter_to_pot(book, bake)
  ledger.record(:to_pot, "To pot up", grams, steps + [at_most(:typed(:to_sell))])
  if grams < book.starter.to_sell {
    ledger.work(:shop_short, "Short for the shop", [plus(:typed(:to_sell)), minus(:to_pot)])
  }
}

// Takes the starter that's already in each levain off `supply`. Only the claims read `ledger`.
fn less_starter_poured(ledger: Ledger, supply: [Step], bowls: [Bowl]) -> List<Step> {
  spec grams = value_in(ledger.entries, supply).top
  proved require ledger.comes_to(supply, grams)
  proved require every bowl in bowls { shows_writing(ledger, bowl) }
  claim ledger.comes_to(result, grams - total_drawn(bowls, :starter, :poured))

  var steps: List<Step> = supply
  for at, bowl in bowls {
    for count, row in bowl.rows {
      invariant ledger.comes_to(
        steps,
        grams
          - total_drawn(bowls[..at], :starter, :poured)
          - rows_drawn(bowl.rows[..count], :starter, :poured),
      )

      if row.draw(:starter, :poured) == 0 { continue }
      cell = cell_of(bowl, row)
      steps.push(minus(if row.is_made() { :weight(cell) } else { :typed(:written(cell)) }))
    }
  }

  steps
}
