// What a tub can give, and how much of that the top-ups and the rescues get.
import ../additions/turns { Turn, is_queue_of }
import ../book { Book, Id, Kind }
import ../bowls { Bake, Bowl, BowlId, Row, rows_drawn, total_drawn }
import ../weighings { Weighing }
import ./queueing { are_given_their_turns, are_served_in_turn }
import ./rescues { gets_all_it_wants }

pub spec fn serves_the_starter(book: Book, bake: Bake, weighings: [Weighing]) -> Bool {
  is_served_fairly([bake.feed], bake.feed_queue, :jar, book.starter.in_jar, weighings)
    and is_served_fairly(bake.bowls, bake.queue, :starter, feed_gives(book, bake.feed), weighings)
}

// Every levain and soaker is served likewise. Only the feed draws on the jar, so no tub is missed.
pub spec fn serves_the_preps(book: Book, bake: Bake, weighings: [Weighing]) -> Bool {
  (every prep in book.preps { is_prep_served_fairly(book, bake, prep.id, weighings) })
    and every bowl in bake.bowls {
      every row in bowl.rows { row.line.kind != :jar }
    }
}

pub spec fn is_prep_served_fairly(book: Book, bake: Bake, prep: Id, weighings: [Weighing]) -> Bool {
  is_prep_served(book, bake.bowls, bake.queue, prep) and every tub in bake.bowls {
    tub.id.formula != prep
      or is_served_fairly(bake.bowls, bake.queue, :prep(prep), tub_gives(book, tub), weighings)
  }
}

// `is_served` is the exact rule, by a queue that the working shows too. The last two follow from
// it, and are in her own terms: nobody is told to add what isn't there, and nobody is passed over.
pub spec fn is_served_fairly(
  bowls: [Bowl],
  queue: [Turn],
  kind: Kind,
  supply: Int,
  weighings: [Weighing],
) -> Bool {
  is_queue_of(bowls, queue)
    and is_served(bowls, queue, kind, supply)
    and adds_only_what_is_left(bowls, kind, supply)
    and are_served_in_turn(bowls, kind, weighings)
}

// What can be got out of a tub in the end, with any rescue of its own.
pub spec fn tub_gives(book: Book, tub: Bowl) -> Int {
  max(0, tub.rows.sum(row => row.target) - book.tub_scrapings)
}

// What the feed has for levains and their rescues. It's below zero if too much is set aside.
pub spec fn feed_gives(book: Book, feed: Bowl) -> Int {
  tub_gives(book, feed) - book.starter.kept - book.starter.to_sell
}

pub spec fn is_served(bowls: [Bowl], queue: [Turn], kind: Kind, supply: Int) -> Bool {
  is_rationed(bowls, kind, supply)
    and are_topped_up_in_order(bowls, kind, for_top_ups(bowls, kind, supply))
    and are_given_their_turns(bowls, queue, kind, spare_of(bowls, kind, supply))
}

pub spec fn is_prep_served(book: Book, bowls: [Bowl], queue: [Turn], prep: Id) -> Bool {
  any tub in bowls {
    tub.id.formula == prep and is_served(bowls, queue, :prep(prep), tub_gives(book, tub))
  }
}

// Top-ups get only what's left of `supply` after what the bowls hold, and rescues only what's left
// after that. None goes short while any is left.
pub spec fn is_rationed(bowls: [Bowl], kind: Kind, supply: Int) -> Bool {
  left = for_top_ups(bowls, kind, supply)
  (spare, given) = (max(0, spare_of(bowls, kind, supply)), total_drawn(bowls, kind, :extra))
  total_drawn(bowls, kind, :short_in_top_up) == beyond(total_drawn(bowls, kind, :under), left)
    and given <= spare
    and (given == spare or every bowl in bowls { gets_all_it_wants(bowl, kind) })
}

// What's left of `supply` after what the bowls hold.
pub spec fn for_top_ups(bowls: [Bowl], kind: Kind, supply: Int) -> Int {
  supply
    - total_drawn(bowls, kind, :planned)
    - total_drawn(bowls, kind, :over)
    + total_drawn(bowls, kind, :under)
}

// What's left of `supply` after what the bowls hold and their top-ups. It's below zero if they hold
// more than that.
pub spec fn spare_of(bowls: [Bowl], kind: Kind, supply: Int) -> Int {
  supply
    - total_drawn(bowls, kind, :planned)
    - total_drawn(bowls, kind, :over)
    + total_drawn(bowls, kind, :short_in_top_up)
}

// As much of `asked` as can't be had from what's `left`.
pub spec fn beyond(asked: Int, left: Int) -> Int { max(0, asked - max(0, left)) }

// Each top-up gets what it asks for, or else all that the ones before it have left.
pub spec fn are_topped_up_in_order(bowls: [Bowl], kind: Kind, left: Int) -> Bool {
  opaque
  every at, bowl in bowls {
    is_topped_up(bowl.rows, kind, left - total_drawn(bowls[..at], kind, :under))
  }
}

pub spec fn is_topped_up(rows: [Row], kind: Kind, left: Int) -> Bool {
  every at, row in rows {
    row.draw(kind, :short_in_top_up)
      == beyond(row.draw(kind, :under), left - rows_drawn(rows[..at], kind, :under))
  }
}

// All that the bowls are told to add of one kind of thing is there, after what they hold already.
pub spec fn adds_only_what_is_left(bowls: [Bowl], kind: Kind, supply: Int) -> Bool {
  to_add(bowls, kind) <= max(0, supply - in_bowls(bowls, kind))
}

// An empty box counts as weighed as planned.
pub spec fn in_bowls(bowls: [Bowl], kind: Kind) -> Int {
  bowls.sum(bowl => {
    bowl.rows.sum(row => if row.line.kind == kind { row.written else row.planned } else { 0 })
  })
}

pub spec fn to_add(bowls: [Bowl], kind: Kind) -> Int {
  bowls.sum(bowl => bowl.rows.sum(row => if row.line.kind == kind { row.to_add() } else { 0 }))
}

// The bowls hold more of it than its tub can give.
pub spec fn has_given_too_much(book: Book, bake: Bake, kind: Kind) -> Bool {
  if kind == :jar { return in_bowls([bake.feed], kind) > book.starter.in_jar }
  if kind == :starter {
    return in_bowls(bake.bowls, kind) > feed_gives(book, bake.feed)
  }

  kind is :prep(formula)
    and bake.bowl(BowlId { formula }) is some(tub)
    and in_bowls(bake.bowls, kind) > tub_gives(book, tub)
}
