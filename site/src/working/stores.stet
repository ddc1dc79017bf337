// Adds up each ingredient that has to be fetched from the stores.
import unicode
import ../rules/book { Book }
import ../rules/bowls { Bake }
import ../rules/fields { cell_of }
import ./figures { Figure }
import ./final_figures { final_weight }
import ./ledger { Ledger, Step, plus }

data Pile { name: Text, steps: List<Step> = [], unmade: List<Step> = [] }

// "Rye flour" and "rye flour" come from the same sack.
pub fn enter_stores(edit ledger: Ledger, book: Book, bake: Bake) {
  claim ledger.keeps(old ledger)

  formulas = book.breads.map(bread => bread.id) + book.preps.map(prep => prep.id)
  var piles = Map<Text, Pile>()
  for bowl in formulas.flat_map(id => bake.bowls_of(id)) + [bake.feed] {
    is_made = book.is_marked(bowl.id)
    for row in bowl.rows {
      if row.line.kind.is_from_tub() or row.target == 0 { continue }
      edit pile = piles.get_or_insert(unicode.name_key(row.line.name), Pile { name: row.line.name })
      step = plus(final_weight(ledger, cell_of(bowl, row)))
      pile.steps.push(step)
      if not is_made { pile.unmade.push(step) }
    }
  }

  ledger.turn_to("Stores")
  for name_key, pile in piles { ledger.work(:stores(name_key), pile.name, pile.steps) }

  ledger.turn_to("Still to weigh")
  for name_key, pile in piles {
    if pile.unmade.size < pile.steps.size {
      ledger.work(:to_weigh(name_key), pile.name, pile.unmade)
    }
  }
}

// Until a made bowl holds some of an ingredient, that's the same figure as its total.
pub fn still_to_weigh(ledger: Ledger, name_key: Str) -> Figure {
  if ledger.has(:to_weigh(name_key)) { :to_weigh(name_key) } else { :stores(name_key) }
}
