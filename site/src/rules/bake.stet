// Works the whole sheet out: backward to the plan, and then forward through what was weighed.
import ./additions/rations { differ_only_in_targets, differs_only_in_targets }
import ./additions/rescue { rescue }
import ./additions/serving {
  draw_alike, drawing_alike_is_served_alike, no_tub_takes_another, serve, serve_preps, usable,
}
import ./additions/turns {
  Turn, is_in_order_of_need, is_queue_of, queue_serves_in_turn, queue_up, rationing_keeps_the_order,
}
import ./book { Book, Id, Kind, is_well_formed }
import ./bowls { Bake, Bowl, BowlId, Part, Row, drawn, feed_id, rows_drawn, total_drawn }
import ./made_tubs/replanning {
  replanning_fills_the_book, replanning_keeps_the_draws, replanning_keeps_the_promises,
  sharing_alike_keeps_the_shares,
}
import ./marks { Mark, scooped_from }
import ./plan { plan_bake }
import ./promises/planning {
  fills_the_book, follows_a_formula, has_same_plan, is_as_marked, is_blank_if_made, is_feed_of,
  is_tonights_feed,
}
import ./promises/queueing { are_served_in_turn }
import ./promises/rescues { asks_for_its_formula, gets_all_it_wants, has_all_from_the_stores }
import ./promises/sharing {
  has_its_boxes, is_a_tub, is_tub_shared, keeps_within_made_tubs, made_tub_gives,
  makes_up_its_weight, moves_only_for_made_tubs,
}
import ./promises/starter { potted }
import ./promises/supplies {
  adds_only_what_is_left, feed_gives, in_bowls, is_prep_served, is_rationed, is_served, to_add,
  tub_gives,
}
import ./weighings { Weighing, without_bowl, written_in }

part proofs/bake

// Each stage is settled before the next, since a rescued levain has more to give to the doughs.
pub fn work_out(book: Book, written: [Weighing]) -> Bake {
  spec left = starter_left(book, result)
  spec counted = in_unmade_bowls(book, written)

  // A made bowl holds just what it was marked with, and has no overpour and nothing to add.
  claim is_blank_if_made(book, result.feed)
    and every bowl in result.bowls { is_blank_if_made(book, bowl) }
  claim if is_well_formed(book) {
    every mark in book.marks { shows_as_made(result, mark) }
  }

  // A made tub that's short is shared by need, around any box that holds more than its share. Only
  // what's beyond a full need is an overpour, and she's never told to weigh more than is left.
  claim if is_well_formed(book) { keeps_within_made_tubs(book, result.bowls) }
  claim if is_well_formed(book) {
    every bowl in result.bowls {
      every row in bowl.rows { row.is_overpoured() == row.is_too_much(row.written) }
    }
  }

  claim if is_well_formed(book) {
    every tub in book.marks {
      not is_a_tub(book, tub) or gives_only_what_is_left(book, tub, result.bowls)
    }
  }

  // The starter that's kept back or to sell is all there, unless the scales say that someone has
  // poured too much starter, or levains have already taken it from a made feed. Even then, the
  // sheet gives no more away.
  spec aside = book.starter.kept + book.starter.to_sell
  spec over = total_drawn(result.bowls, :starter, :over)
  claim if is_well_formed(book) and not book.is_marked(feed_id) { left >= aside - over }
  claim if is_well_formed(book) and book.is_marked(feed_id) {
    left >= min(aside, starter_not_taken(book, result))
  }

  claim left >= aside or total_drawn(result.bowls, :starter, :extra) == 0

  // Potting up never spends what's kept back. Nor is a levain or a rescue given any of what's
  // potted up: the two only overlap by starter that she has written was overpoured.
  spec pot = potted(book, result)
  spec poured = total_drawn(result.bowls, :starter, :poured)
  claim pot == 0
    or result.feed.target_total() - book.tub_scrapings - poured - pot >= book.starter.kept
  claim if is_well_formed(book) and pot > 0 { left >= book.starter.kept + pot - over }

  // The shop comes first. It only goes short by an overpour, or by what a made feed can't give.
  claim if is_well_formed(book) and not book.is_marked(feed_id) {
    pot >= book.starter.to_sell - over
  }

  claim if is_well_formed(book) and book.is_marked(feed_id) {
    pot >= min(book.starter.to_sell, starter_not_taken(book, result) - book.starter.kept)
  }

  // No bowl is to end with less of anything than she has written that it holds.
  claim holds_all_that_is_written(result.feed, counted)
  claim every bowl in result.bowls { holds_all_that_is_written(bowl, counted) }

  // Each bowl is weighed out by its formula, and between them they fill the orders.
  claim is_tonights_feed(book, result.feed, result.bowls)
  claim every bowl in result.bowls { follows_a_formula(book, bowl) }
  claim if is_well_formed(book) { fills_the_book(book, result.bowls) }

  // What she writes only moves planned weights in bowls that draw on a made tub.
  claim if is_well_formed(book) { moves_only_for_made_tubs(book, result) }
  claim if is_well_formed(book) {
    every id: BowlId { shows_plan(result, plan_bake(book, written), id) }
  }

  // Each rescue asks for just what restores its formula.
  claim asks_for_its_formula(result.feed.rows)
  claim every bowl in result.bowls { asks_for_its_formula(bowl.rows) }

  // Top-ups and rescues stay within the jar, the feed and each levain or soaker, and use them up if
  // need be.
  claim is_served([result.feed], result.feed_queue, :jar, book.starter.in_jar)
  claim if is_well_formed(book) {
    every bowl in result.bowls {
      every row in bowl.rows { row.line.kind != :jar }
    }
  }

  claim is_served(result.bowls, result.queue, :starter, feed_gives(book, result.feed))
  claim if is_well_formed(book) {
    every prep in book.preps { is_prep_served(book, result.bowls, result.queue, prep.id) }
  }

  // Nobody is told to add what isn't there, in a top-up or in a rescue.
  claim adds_only_what_is_left([result.feed], :jar, book.starter.in_jar)
  claim adds_only_what_is_left(result.bowls, :starter, feed_gives(book, result.feed))
  claim if is_well_formed(book) {
    every prep in book.preps {
      every tub in result.bowls {
        tub.id.formula != prep.id
          or adds_only_what_is_left(result.bowls, :prep(prep.id), tub_gives(book, tub))
      }
    }
  }

  // What's spare of each goes to whatever has been needed longest.
  claim are_served_in_turn([result.feed], :jar, counted)
  claim are_served_in_turn(result.bowls, :starter, counted)
  claim if is_well_formed(book) {
    every prep in book.preps { are_served_in_turn(result.bowls, :prep(prep.id), counted) }
  }

  // The working explains that by these queues.
  claim is_queue_of([result.feed], result.feed_queue) and is_queue_of(result.bowls, result.queue)

  // Nothing from the stores ever runs short.
  claim has_all_from_the_stores(result.feed)
  claim every bowl in result.bowls { has_all_from_the_stores(bowl) }

  plan = plan_bake(book, written)
  weighings = in_unmade_bowls(book, written)
  feeds = [rescue(plan.feed, weighings)]
  feed_queue = queue_up(feeds, weighings)
  feed = serve(feeds, feed_queue, :jar, book.starter.in_jar)[0]
  rescued = rescue_each(plan.bowls, weighings)
  queue = queue_up(rescued, weighings)
  seeded = serve(rescued, queue, :starter, usable(book, feed) - book.starter.set_aside())
  bowls = serve_preps(book, seeded, queue)
  prove every bowl in seeded { has_all_from_the_stores(bowl) }
  prove draw_alike(bowls, seeded, :flour)
    and draw_alike(bowls, seeded, :water)
    and draw_alike(bowls, seeded, :other)
  prove every bowl in bowls { has_all_from_the_stores(bowl) }
  proof drawing_alike_is_served_alike(bowls, seeded, queue, :starter, feed_gives(book, feed))
  prove feed.total == plan.feed.total
  prove differ_only_in_targets(bowls, rescued)
  proof {
    rationing_keeps_what_is_asked(feed, feeds[0])
    prove every at, bowl in bowls { asks_for_its_formula(bowl.rows) } by {
      rationing_keeps_what_is_asked(bowl, rescued[at])
    }

    rationing_keeps_the_order([feed], feeds, feed_queue, weighings)
    rationing_keeps_the_order(bowls, rescued, queue, weighings)
    queue_serves_in_turn([feed], feed_queue, :jar, book.starter.in_jar, weighings)
    queue_serves_in_turn(bowls, queue, :starter, feed_gives(book, feed), weighings)
    prove have_same_plans(bowls, plan.bowls) and has_same_plan(feed, plan.feed)
    same_plans_keep_the_promises(book, bowls, plan.bowls)
    same_plan_is_tonights_feed(book, feed, plan.feed, bowls)
    if is_well_formed(book) {
      finds_the_same_plans(Bake { feed, bowls, feed_queue, queue }, plan)
    }

    if is_well_formed(book) { formulas_keep_to_their_stages(book, bowls) }
    if is_well_formed(book) { tubs_serve_in_turn(book, bowls, queue, weighings) }
    prove every bowl in bowls { holds_all_that_is_written(bowl, weighings) }
    rations_add_only_what_is_left([feed], :jar, book.starter.in_jar)
    rations_add_only_what_is_left(bowls, :starter, feed_gives(book, feed))
    if is_well_formed(book) { tubs_give_only_what_is_left(book, bowls, queue) }
    if is_well_formed(book) and not book.is_marked(feed_id) { jar_fills_the_feed(book, feed) }
    poured_is_spoken_for(bowls, :starter)
    taken_is_poured(bowls, :starter)
    if is_well_formed(book) {
      same_plans_keep_within_made_tubs(book, bowls, plan.bowls, weighings)
      only_more_than_a_need_is_over(book, bowls)
      made_bowls_are_left_alone(book, Bake { feed, bowls, feed_queue, queue })
      made_tubs_are_never_overspent(book, Bake { feed, bowls, feed_queue, queue })
    }
  }

  Bake { feed, bowls, feed_queue, queue }
}

// A made bowl's weighings are set aside, in case she takes the mark back.
pub fn in_unmade_bowls(book: Book, weighings: [Weighing]) -> List<Weighing> {
  claim every bowl: BowlId, line: Id {
    written_in(result, bowl, line)
      == if book.is_marked(bowl) { none } else { written_in(weighings, bowl, line) }
  }

  weighings.filter(it => not book.is_marked(it.bowl))
}

pub spec fn shows_as_made(bake: Bake, mark: Mark) -> Bool {
  bake.bowl(mark.bowl) is some(bowl) and is_left_as_made(mark, bowl)
}

pub spec fn is_left_as_made(mark: Mark, bowl: Bowl) -> Bool {
  is_as_marked(mark, bowl) and every row in bowl.rows {
    row.written is none and row.target == row.planned and row.wanted == row.planned
  }
}

// What's in a made bowl or written in a box has left the tub. All that she's still to weigh from
// it, in plans, top-ups and rescues together, is there to give.
pub spec fn gives_only_what_is_left(book: Book, tub: Mark, bowls: [Bowl]) -> Bool {
  kind = scooped_from(tub.bowl.formula)
  poured = total_drawn(bowls, kind, :poured)
  in_bowls(bowls, kind) + to_add(bowls, kind) - poured <= max(0, made_tub_gives(book, tub) - poured)
}

pub spec fn shows_plan(bake: Bake, plan: Bake, id: BowlId) -> Bool {
  planned = plan.bowl(id) else return bake.bowl(id) is none
  bake.bowl(id) is some(bowl) and has_same_plan(bowl, planned)
}

pub spec fn holds_all_that_is_written(bowl: Bowl, weighings: [Weighing]) -> Bool {
  every row in bowl.rows {
    row.written == written_in(weighings, bowl.id, row.line.id)
      and row.target >= (row.written else 0)
  }
}

// The fed starter that's there once every bowl has had all that the sheet gives it.
pub spec fn starter_left(book: Book, bake: Bake) -> Int {
  bake.feed.target_total()
    - book.tub_scrapings
    - total_drawn(bake.bowls, :starter, :planned)
    - total_drawn(bake.bowls, :starter, :over)
    - total_drawn(bake.bowls, :starter, :extra)
    + total_drawn(bake.bowls, :starter, :short_in_top_up)
}

// The fed starter that made levains have left, and boxes that are over their share.
pub spec fn starter_not_taken(book: Book, bake: Bake) -> Int {
  bake.feed.target_total() - book.tub_scrapings - total_drawn(bake.bowls, :starter, :taken)
}

// Whatever she writes in an empty bowl's boxes, clearing them leaves the sheet as it was before.
pub proof fn clearing_restores_the_sheet(
  book: Book,
  before: [Weighing],
  writing: [Weighing],
  after: [Weighing],
  bowl: BowlId,
) {
  require every weighing in before { weighing.bowl != bowl }
  require every weighing in writing { weighing.bowl == bowl }
  require after == before + writing
  claim identical(work_out(book, without_bowl(after, bowl)), work_out(book, before))
}

// As much of the kept starter as can still be set aside, given what she has written is in the
// levains, and what the made ones hold.
pub fn starter_to_keep(book: Book, bake: Bake) -> Int {
  claim 0 <= result <= book.starter.kept

  starter_unpoured(book, bake).clamp(0, book.starter.kept)
}

// As much of the shop's order as can be potted up without spending what's kept back.
pub fn starter_to_pot(book: Book, bake: Bake) -> Int {
  claim result == potted(book, bake)

  (starter_unpoured(book, bake) - book.starter.kept).clamp(0, book.starter.to_sell)
}

fn starter_unpoured(book: Book, bake: Bake) -> Int {
  usable(book, bake.feed) - drawn(bake.bowls, :starter, :poured)
}

fn rescue_each(bowls: [Bowl], weighings: [Weighing]) -> List<Bowl> {
  claim have_same_plans(result, bowls)
  claim every kind: Kind {
    every bowl in result { gets_all_it_wants(bowl, kind) }
  }

  claim every bowl in result {
    holds_all_that_is_written(bowl, weighings) and asks_for_its_formula(bowl.rows)
  }

  bowls.map(bowl => rescue(bowl, weighings))
}
