// What she has done to the sheet's Actual boxes, oldest first. Nothing is forgotten when a box is
// written over or emptied, so a rescue is undone by dropping its bowl's weighings from there on.
import json { Json }
import ./book { Grams, Id }
import ./bowls { BowlId }

// What a weighing meant to its bowl when she made it. That's saved, since the plan can change.
pub type Role =
  | plain
  | begins_rescue
  | addition           // It finished a rescue, by "I've added these" or by leaving nothing to add.
  | calls_off_rescues  // It emptied a box, and left nothing over the plan.

// `grams` is none where she emptied the box.
pub data Weighing { bowl: BowlId, line: Id, grams: Grams?, role: Role = :plain }

pub Role is Json
pub Weighing is Json

pub fn written_in(weighings: [Weighing], bowl: BowlId, line: Id) -> Grams? {
  // A box holds whatever she last did to it, and is empty if she has never touched it.
  claim every at, weighing in weighings {
    if is_in_box(weighing, bowl, line) and is_untouched_from(weighings, at + 1, bowl, line) {
      result == weighing.grams
    }
  }

  claim if is_untouched_from(weighings, 0, bowl, line) { result is none }

  weighings.last_where(it => it.bowl == bowl and it.line == line)?.grams
}

pub spec fn is_in_box(weighing: Weighing, bowl: BowlId, line: Id) -> Bool {
  weighing.bowl == bowl and weighing.line == line
}

pub spec fn is_untouched_from(weighings: [Weighing], start: Int, bowl: BowlId, line: Id) -> Bool {
  every at, weighing in weighings { at < start or not is_in_box(weighing, bowl, line) }
}

// The weights whose boxes haven't been emptied since.
fn not_rubbed_out(weighings: [Weighing]) -> List<Weighing> {
  var kept = List<Weighing>()
  for weighing in weighings {
    if weighing.grams is none {
      kept.retain(it => it.bowl != weighing.bowl or it.line != weighing.line)
    } else {
      kept.push(weighing)
    }
  }

  kept
}

pub fn without_bowl(weighings: [Weighing], bowl: BowlId) -> List<Weighing> {
  weighings.filter(it => it.bowl != bowl)
}

// Dropping a bowl's weighings from `start` on puts its boxes back, and leaves every other bowl's.
pub proof fn dropping_restores_the_boxes(all: [Weighing], dropped: BowlId, start: Int) {
  require 0 <= start <= all.size
  claim every kept: List<Weighing>, bowl: BowlId, line: Id {
    if kept == all[..start] + all[start..].filter(it => it.bowl != dropped) {
      written_in(kept, bowl, line)
        == written_in(if bowl == dropped { all[..start] } else { all }, bowl, line)
    }
  }
}

// This goes by the record alone. An open rescue is only under way while something is still over and
// there's more to add, which `Day.is_rescue_under_way` asks too.
pub fn is_rescue_open(weighings: [Weighing], bowl: BowlId) -> Bool {
  claim result == has_open_rescue(weighings, bowl)

  weighings.last_where(it => it.bowl == bowl and it.role != :plain)?.role == :begins_rescue
}

// A rescue has begun in the bowl, and hasn't been finished or called off.
pub spec fn has_open_rescue(weighings: [Weighing], bowl: BowlId) -> Bool {
  any start, first in weighings {
    first.bowl == bowl
      and first.role == :begins_rescue
      and every at, later in weighings { at <= start or later.bowl != bowl or later.role == :plain }
  }
}

// The position of the weighing that began the bowl's latest rescue.
pub fn latest_rescue(weighings: [Weighing], bowl: BowlId) -> Int? {
  claim if result is some(start) {
    is_recorded_start(weighings, bowl, start)
  } else {
    every start in 0..weighings.size { not is_recorded_start(weighings, bowl, start) }
  }

  at = try weighings.find_last_where(
    it => it.bowl == bowl and it.role is :begins_rescue | :calls_off_rescues
  )
  if weighings[at].role == :begins_rescue { at } else { none }
}

// The weighing at `start` began a rescue, and since then no other has begun and none was called
// off.
pub spec fn is_recorded_start(weighings: [Weighing], bowl: BowlId, start: Int) -> Bool {
  first = weighings.get(start) else return false
  first.bowl == bowl and first.role == :begins_rescue and every at, later in weighings {
    at <= start or later.bowl != bowl or later.role is :plain | :addition
  }
}

// Each bowl that has been written on, once.
pub fn bowls_written(weighings: [Weighing]) -> List<BowlId> {
  var written = List<BowlId>()
  for weighing in not_rubbed_out(weighings) {
    if not written.has(weighing.bowl) { written.push(weighing.bowl) }
  }

  written
}
