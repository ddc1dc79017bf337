// The actual weights that she has written in the sheet's boxes, oldest first.
import json { Json }
import ./book { Grams, Id }
import ./bowls { BowlId }

pub data Weighing { bowl: BowlId, line: Id, grams: Grams }
pub Weighing is Json

// A box that has been written in twice holds the later weight.
pub fn written_in(weighings: [Weighing], bowl: BowlId, line: Id) -> Grams? {
  weighings.last_where(it => it.bowl == bowl and it.line == line)?.grams
}

pub fn without_box(weighings: [Weighing], bowl: BowlId, line: Id) -> List<Weighing> {
  weighings.filter(it => it.bowl != bowl or it.line != line)
}

pub fn without_bowl(weighings: [Weighing], bowl: BowlId) -> List<Weighing> {
  weighings.filter(it => it.bowl != bowl)
}

// Each bowl that has been written on, once.
pub fn bowls_written(weighings: [Weighing]) -> List<BowlId> {
  var written = List<BowlId>()
  for weighing in weighings {
    if not written.has(weighing.bowl) { written.push(weighing.bowl) }
  }

  written
}
