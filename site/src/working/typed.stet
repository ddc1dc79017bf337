// Enters what she has typed in her book, which is where every working ends.
import ../rules/book { Book, Id, Line, starter_id }
import ./ledger { Ledger, plus }

pub const feed_place = "Starter feed"

pub fn enter_typed(edit ledger: Ledger, book: Book) {
  for bread in book.breads {
    ledger.turn_to(bread.name)
    ledger.typed(:ordered(bread.id), "Loaves ordered", bread.ordered)
    ledger.typed(:baked(bread.id), "Baked weight", bread.baked)
    ledger.typed(:loss(bread.id), "Baking loss", bread.loss)
    enter_formula(edit ledger, bread.id, bread.lines)
  }

  for prep in book.preps {
    ledger.turn_to(prep.name)
    ledger.typed(:spare(prep.id), "Margin to make", prep.spare)
    enter_formula(edit ledger, prep.id, prep.lines)
  }

  ledger.turn_to(feed_place)
  ledger.typed(:in_jar, "In the jar now", book.starter.in_jar)
  ledger.typed(:kept, "Kept back for tomorrow", book.starter.kept)
  ledger.typed(:spare(starter_id), "Margin to make", book.starter.spare)
  enter_formula(edit ledger, starter_id, book.starter.lines)

  ledger.turn_to("Bakehouse")
  ledger.typed(:mixer, "Mixer holds", book.mixer)
  ledger.typed(:bowl_scrapings, "Bowl scrapings", book.bowl_scrapings)
  ledger.typed(:tub_scrapings, "Tub scrapings", book.tub_scrapings)
}

fn enter_formula(edit ledger: Ledger, formula: Id, lines: [Line]) {
  for line in lines {
    ledger.typed(:percent(line.id), "{line.name} in the formula", line.percent)
  }

  percents = lines.map(line => plus(:typed(:percent(line.id))))
  ledger.work(:total_percent(formula), "Whole formula", percents)
}
