import ../rules/sample { bakery }
import ./audit { faults }

test "every figure of the plan is what its steps come to" {
  var book = bakery()
  book.breads[3].ordered = each(0, 1, 16, 999)
  book.starter.in_jar = each(1, 250)
  expect faults(Sheet(book, []).ledger) == []
}

test "the day's totals" {
  ledger = Sheet(bakery(), []).ledger
  expect ledger.number(:all_loaves) == 47 + 80 + 24 + 16 + 20
  expect ledger.number(:all_dough) == 133_961 and ledger.number(:all_loads) == 6
  expect ledger.number(:all_levain) == 12_522 + 5_104
  expect ledger.number(:all_soaker) == 3_604 + 3_315
}
