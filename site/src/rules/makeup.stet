// What a formula is made of, by its percentages alone and with no rounding.
import big { Integer }
import ./amounts { Unit }
import ./book { Book, Kind, Line }
import ./plan { total_percent }

// Flour and water, as parts of `whole`. Each tub in a dough makes them longer, without limit.
data Makeup { flour: Integer, water: Integer, whole: Integer }

// It's rounded down to a step of `unit`. The formula has to have some flour.
pub fn true_hydration(book: Book, lines: [Line], unit: Unit) -> Int {
  mix = mixed(book, lines)
  mix.water.mul_int(unit.scale).div_rem_floor(mix.flour)?.quotient.to_int()
    else panic("a formula has no flour")
}

fn mixed(book: Book, lines: [Line]) -> Makeup {
  var sum = makeup_of(book, :other)
  for line in lines {
    (part, weight) = (makeup_of(book, line.kind), sum.whole.mul_int(line.percent))
    sum = Makeup {
      flour: sum.flour.mul(part.whole).add(part.flour.mul(weight)),
      water: sum.water.mul(part.whole).add(part.water.mul(weight)),
      whole: sum.whole.mul(part.whole),
    }
  }

  Makeup { ..sum, whole: sum.whole.mul_int(total_percent(lines)) }
}

// The old starter is taken to be made of what it's always fed, and so the fed starter is too.
fn makeup_of(book: Book, kind: Kind) -> Makeup {
  match kind {
    :prep(id) => mixed(book, book.prep(id)?.lines else panic("a dough names a missing tub"))
    :starter | :jar => mixed(book, book.starter.lines[1..])
    :flour | :water | :other => Makeup {
      flour: Integer.from_int(if kind == :flour { 1 } else { 0 }),
      water: Integer.from_int(if kind == :water { 1 } else { 0 }),
      whole: Integer.from_int(1),
    }
  }
}
