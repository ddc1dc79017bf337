// Which rescue gets what's spare of a tub, when there isn't enough for them all.
import ../additions/turns { Spot, Turn, given_to }
import ../book { Kind, Line }
import ../bowls { Bowl }
import ../weighings { Weighing, written_in }

// While a bowl goes without a gram that it has needed ever since some weighing, no bowl gets a gram
// that it came to need later.
pub spec fn are_served_in_turn(bowls: [Bowl], kind: Kind, weighings: [Weighing]) -> Bool {
  every count in 0..=weighings.size {
    (every bowl in bowls {
      every row in bowl.rows {
        row.line.kind != kind or not has_needed_more(bowl, row.line, row.target, weighings, count)
      }
    })
      or every bowl in bowls {
        every row in bowl.rows {
          row.draw(kind, :extra) == 0
            or has_needed_more(bowl, row.line, row.target - 1, weighings, count)
        }
      }
  }
}

// Whether it called for more than that after the first `count` weighings, and after each one since.
pub spec fn has_needed_more(
  bowl: Bowl,
  line: Line,
  grams: Int,
  weighings: [Weighing],
  count: Int,
) -> Bool {
  every end in count..=weighings.size { calls_for_more(bowl, line, grams, weighings[..end]) }
}

// Whether those weighings leave an overpour in the bowl that takes more than `grams` of `line` to
// match.
pub spec fn calls_for_more(bowl: Bowl, line: Line, grams: Int, weighings: [Weighing]) -> Bool {
  any lead in bowl.rows {
    poured = written_in(weighings, bowl.id, lead.line.id) else 0
    poured > lead.planned and poured * line.percent / lead.line.percent > grams
  }
}

pub spec fn are_given_their_turns(bowls: [Bowl], queue: [Turn], kind: Kind, spare: Int) -> Bool {
  every at, bowl in bowls {
    every count, row in bowl.rows {
      row.line.kind != kind
        or row.extra() == given_to(queue, Spot { bowl: at, row: count }, kind, spare)
    }
  }
}
