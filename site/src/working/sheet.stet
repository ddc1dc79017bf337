// The whole production sheet: its bowls, and the working of every figure that it shows.
import ../rules/bake { work_out }
import ../rules/book { Book }
import ../rules/bowls { Bake }
import ../rules/weighings { Weighing }
import ./backward { enter_plan }
import ./forward { enter_rescues }
import ./hydration { enter_hydration }
import ./ledger { Ledger }
import ./stores { enter_stores }
import ./typed { enter_typed }

pub data Sheet { bake: Bake, ledger: Ledger }

pub fn Sheet.new(book: Book, weighings: [Weighing]) -> Sheet {
  bake = work_out(book, weighings)
  var ledger = Ledger()
  enter_typed(edit ledger, book)
  enter_plan(edit ledger, book, bake)
  enter_rescues(edit ledger, book, bake)
  enter_hydration(edit ledger, book, bake)
  enter_stores(edit ledger, book, bake)
  Sheet { bake, ledger }
}
