// Adds up each ingredient that has to be fetched from the stores.
import unicode
import ../rules/book { Book }
import ../rules/bowls { Bake }
import ../rules/fields { cell_of }
import ./forward { final_weight }
import ./ledger { Ledger, Step, plus }

data Pile { name: Text, steps: List<Step> = [] }

// "Rye flour" and "rye flour" come from the same sack.
pub fn enter_stores(edit ledger: Ledger, book: Book, bake: Bake) {
  claim ledger.keeps(old ledger)

  formulas = book.breads.map(bread => bread.id) + book.preps.map(prep => prep.id)
  var piles = Map<Text, Pile>()
  for bowl in formulas.flat_map(id => bake.bowls_of(id)) + [bake.feed] {
    for row in bowl.rows {
      if row.line.kind.is_made() or row.target == 0 { continue }
      edit pile = piles.get_or_insert(unicode.name_key(row.line.name), Pile { name: row.line.name })
      pile.steps.push(plus(final_weight(ledger, cell_of(bowl, row))))
    }
  }

  ledger.turn_to("Stores")
  for name_key, pile in piles { ledger.work(:stores(name_key), pile.name, pile.steps) }
}
