// A tub is overdrawn when the bowls already hold more of it than it can give, whether or not it's
// made.
import ../book { Book, Kind }
import ../bowls { Bake, Bowl, BowlId, drawn, rows_drawn }
import ../promises/supplies { has_given_too_much, in_bowls }
import ./serving { usable }

// The jar, the feed, and each levain or soaker that's overdrawn.
pub fn overdrawn_tubs(book: Book, bake: Bake) -> List<Kind> {
  tubs = book.preps.map(prep => Kind.prep(prep.id)) + [Kind.starter, :jar]
  tubs.filter(kind => is_overdrawn(book, bake, kind))
}

pub fn is_overdrawn(book: Book, bake: Bake, kind: Kind) -> Bool {
  claim result == has_given_too_much(book, bake, kind)

  match kind {
    :jar => held([bake.feed], kind) > book.starter.in_jar
    :starter => held(bake.bowls, kind) > usable(book, bake.feed) - book.starter.set_aside()
    :prep(formula) =>
      bake.bowl(BowlId { formula }) is some(tub) and held(bake.bowls, kind) > usable(book, tub)
    :flour | :water | :other => false
  }
}

fn held(bowls: [Bowl], kind: Kind) -> Int {
  claim result == in_bowls(bowls, kind)

  prove every bowl in bowls {
    rows_drawn(bowl.rows, kind, :in_bowl)
      == bowl.rows.sum(row => if row.line.kind == kind { row.written else row.planned } else { 0 })
  }

  drawn(bowls, kind, :in_bowl)
}
