// Enters what she has typed, which is where every working ends.
import ../rules/book { Book, Id, Line, starter_id }
import ../rules/bowls { Bowl }
import ../rules/fields { cell_of }
import ./arithmetic { Exact }
import ./entered { shows_book, shows_boxes, shows_bread, shows_formula, shows_prep, shows_written }
import ./ledger { Ledger, plus }
import ./sums { value_in }

pub const feed_place = "Starter feed"

pub fn enter_typed(edit ledger: Ledger, book: Book) {
  claim shows_book(ledger, book)

  for at, bread in book.breads {
    invariant every done in book.breads[..at] { shows_bread(ledger, done) }

    ledger.turn_to(bread.name)
    ledger.typed(:ordered(bread.id), "Loaves ordered", bread.ordered)
    ledger.typed(:baked(bread.id), "Baked weight", bread.baked)
    ledger.typed(:loss(bread.id), "Baking loss", bread.loss)
    enter_formula(edit ledger, bread.id, bread.lines)
  }

  for at, prep in book.preps {
    invariant every bread in book.breads { shows_bread(ledger, bread) }
    invariant every done in book.preps[..at] { shows_prep(ledger, done) }

    ledger.turn_to(prep.name)
    ledger.typed(:spare(prep.id), "Margin to make", prep.spare)
    enter_formula(edit ledger, prep.id, prep.lines)
  }

  ledger.turn_to(feed_place)
  ledger.typed(:in_jar, "In the jar now", book.starter.in_jar)
  ledger.typed(:kept, "Kept back for tomorrow", book.starter.kept)
  ledger.typed(:to_sell, "Starter to sell", book.starter.to_sell)
  ledger.typed(:spare(starter_id), "Margin to make", book.starter.spare)
  enter_formula(edit ledger, starter_id, book.starter.lines)

  ledger.turn_to("Bakehouse")
  ledger.typed(:mixer, "Mixer holds", book.mixer)
  ledger.typed(:bowl_scrapings, "Bowl scrapings", book.bowl_scrapings)
  ledger.typed(:tub_scrapings, "Tub scrapings", book.tub_scrapings)
}

fn enter_formula(edit ledger: Ledger, formula: Id, lines: [Line]) {
  claim ledger.keeps(old ledger) and shows_formula(ledger, formula, lines)

  for at, line in lines {
    invariant every done in lines[..at] { ledger.shown(:typed(:percent(done.id))) == done.percent }

    ledger.typed(:percent(line.id), "{line.name} in the formula", line.percent)
  }

  percents = lines.map(line => plus(:typed(:percent(line.id))))
  prove every count in 1..=lines.size {
    value_in(ledger.entries, percents[..count])
      == Exact { top: lines[..count].sum(line => line.percent), bottom: 100_00 }
  }

  ledger.work(:total_percent(formula), "Whole formula", percents)
}

// Enters the actual weights that are written in the bowls.
pub fn enter_boxes(edit ledger: Ledger, bowls: [Bowl]) {
  claim ledger.keeps(old ledger) and every bowl in bowls { shows_boxes(ledger, bowl) }

  for at, bowl in bowls {
    invariant ledger.keeps(old ledger) and every done in bowls[..at] { shows_boxes(ledger, done) }

    ledger.turn_to_bowl(bowl.id)
    spec begun = ledger
    for row in bowl.rows {
      invariant ledger.keeps(begun)

      grams = row.written else continue
      ledger.typed(:written(cell_of(bowl, row)), "{row.line.name}, actual", grams)
    }
  }
}
