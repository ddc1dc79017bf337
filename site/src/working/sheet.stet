// The whole production sheet: its bowls, and the working of every figure that it shows.
import ../rules/bake { work_out }
import ../rules/book { Book }
import ../rules/bowls { Bake }
import ../rules/promises/stages { bowls_keep_to_their_stages, promises_hold_by_formula }
import ../rules/weighings { Weighing }
import ./backward { enter_plan }
import ./entered {
  shows_book, shows_others_short, shows_outcome, shows_sale, shows_short_in_plan, shows_shortages,
  shows_spare_prep, shows_spare_starter, shows_weights,
}
import ./formula_hydration { enter_formula_hydration }
import ./forward { enter_rescues }
import ./hydration { enter_hydration }
import ./ledger { Ledger }
import ./stores { enter_stores }
import ./stretch { enter_others_short }
import ./typed { enter_typed }

pub data Sheet { bake: Bake, ledger: Ledger }

pub fn Sheet.new(book: Book, weighings: [Weighing]) -> Sheet {
  require book.is_sound()

  // The page prints the ledger's numbers, and those are the ones that the rules are proved of.
  claim identical(result.bake, work_out(book, weighings)) and shows_book(result.ledger, book)
  claim shows_weights(result.ledger, result.bake.feed)
    and shows_outcome(result.ledger, result.bake.feed)
  claim every bowl in result.bake.bowls { shows_weights(result.ledger, bowl) }
  claim every bowl in result.bake.bowls { shows_outcome(result.ledger, bowl) }
  claim shows_shortages(result.ledger, book, result.bake.bowls)
  claim shows_spare_starter(result.ledger, book, result.bake)
  claim shows_sale(result.ledger, book, result.bake)
  claim every prep in book.preps { shows_spare_prep(result.ledger, book, result.bake, prep.id) }
  claim shows_others_short(result.ledger, result.bake.bowls, :starter)
  claim every prep in book.preps {
    shows_others_short(result.ledger, result.bake.bowls, :prep(prep.id))
  }

  bake = work_out(book, weighings)
  proof promises_hold_by_formula(book, bake)
  proof bowls_keep_to_their_stages(book, bake)
  var ledger = Ledger()
  enter_typed(edit ledger, book)
  enter_plan(edit ledger, book, bake)
  spec planned = ledger
  enter_rescues(edit ledger, book, bake, weighings)
  spec rescued = ledger
  prove ledger.keeps(planned) and every bowl in bake.bowls { shows_short_in_plan(ledger, bowl) }
  prove every bowl in bake.bowls { shows_weights(ledger, bowl) }
  enter_others_short(edit ledger, book, bake.bowls)
  spec warned = ledger
  enter_hydration(edit ledger, book, bake)
  enter_formula_hydration(edit ledger, book)
  enter_stores(edit ledger, book, bake)

  // Nothing that's entered later changes a weight.
  prove ledger.keeps(planned) and ledger.keeps(rescued) and ledger.keeps(warned)
  Sheet { bake, ledger }
}
