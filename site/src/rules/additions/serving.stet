// Serves the additions from a tub, made or not: first the top-ups, and then the rescues. This never
// moves a planned weight, as the sharing in ../made_tubs does.
import ../book { Book, Id, Kind, is_well_formed }
import ../bowls { Bowl, Part, bowls_hold_their_draws, drawn, total_drawn }
import ../promises/planning { have_same_plans }
import ../promises/rescues {
  asks_for_its_formula, gets_all_it_wants, has_all_from_the_stores, holds_all_that_is_written,
  is_restored,
}
import ../promises/supplies { feed_gives, for_top_ups, is_prep_served, is_served, tub_gives }
import ../weighings { Weighing }
import ./rations {
  are_rationings_of, differ_only_in_targets, differs_only_in_targets, keeps_other_targets, ration,
  rationing_keeps_other_draws,
}
import ./rescue { rescue }
import ./top_ups { rationing_keeps_the_top_ups, top_up }
import ./turns {
  Turn, is_in_order_of_need, is_queue_of, is_rescued_by, queue_up, rationing_keeps_the_order,
  rationing_keeps_the_queue,
}

part proofs/serving

// Rescues the feed, and serves it from the jar.
pub fn add_to_feed(book: Book, planned: Bowl, weighings: [Weighing]) -> (Bowl, List<Turn>) {
  claim have_their_additions([result.0], result.1, [planned], weighings)
  claim is_served([result.0], result.1, :jar, book.starter.in_jar)

  rescued = [rescue(planned, weighings)]
  queue = queue_up(rescued, weighings)
  feed = serve(rescued, queue, :jar, book.starter.in_jar)[0]
  proof serving_gives_the_additions([feed], rescued, queue, [planned], weighings)
  (feed, queue)
}

// Rescues the other bowls. The levains are served from the feed before the doughs are served from
// them, since a rescued levain has more to give.
pub fn add_to_bowls(
  book: Book,
  planned: [Bowl],
  feed: Bowl,
  weighings: [Weighing],
) -> (List<Bowl>, List<Turn>) {
  claim have_their_additions(result.0, result.1, planned, weighings)
  claim is_served(result.0, result.1, :starter, feed_gives(book, feed))
  claim if is_well_formed(book) and no_tub_takes_another(book, result.0) {
    every prep in book.preps { is_prep_served(book, result.0, result.1, prep.id) }
  }

  rescued = rescue_each(planned, weighings)
  queue = queue_up(rescued, weighings)
  seeded = serve(rescued, queue, :starter, usable(book, feed) - book.starter.set_aside())
  bowls = serve_preps(book, seeded, queue)
  proof {
    prove every bowl in seeded { has_all_from_the_stores(bowl) }
    prove draw_alike(bowls, seeded, :flour)
      and draw_alike(bowls, seeded, :water)
      and draw_alike(bowls, seeded, :other)
    prove every bowl in bowls { has_all_from_the_stores(bowl) }
    drawing_alike_is_served_alike(bowls, seeded, queue, :starter, feed_gives(book, feed))
    serving_gives_the_additions(bowls, rescued, queue, planned, weighings)
  }

  (bowls, queue)
}

// They're the bowls that were `planned`, each with its rescue and its turns in the queue.
pub spec fn have_their_additions(
  bowls: [Bowl],
  queue: [Turn],
  planned: [Bowl],
  weighings: [Weighing],
) -> Bool {
  have_same_plans(bowls, planned)
    and is_queue_of(bowls, queue)
    and is_in_order_of_need(bowls, queue, weighings)
    and every bowl in bowls {
      holds_all_that_is_written(bowl, weighings) and is_restored(bowl)
    }
}

fn rescue_each(bowls: [Bowl], weighings: [Weighing]) -> List<Bowl> {
  claim have_same_plans(result, bowls)
  claim every kind: Kind {
    every bowl in result { gets_all_it_wants(bowl, kind) }
  }

  claim every bowl in result {
    holds_all_that_is_written(bowl, weighings) and asks_for_its_formula(bowl.rows)
  }

  bowls.map(bowl => rescue(bowl, weighings))
}

// Serves each levain and soaker in turn.
fn serve_preps(book: Book, seeded: [Bowl], queue: [Turn]) -> List<Bowl> {
  proved require is_queue_of(seeded, queue)
  claim differ_only_in_targets(result, seeded) and is_queue_of(result, queue)
  claim every kind: Kind { kind is :prep(_) or draw_alike(result, seeded, kind) }
  claim if is_well_formed(book) and no_tub_takes_another(book, result) {
    every prep in book.preps { is_prep_served(book, result, queue, prep.id) }
  }

  var bowls: List<Bowl> = seeded
  for at, prep in book.preps {
    // Serving one tub leaves what's drawn from every other as it was.
    invariant differ_only_in_targets(bowls, seeded) and is_queue_of(bowls, queue)
    invariant every kind: Kind {
      (any done in 0..at { kind == :prep(book.preps[done].id) }) or draw_alike(bowls, seeded, kind)
    }

    invariant if is_well_formed(book) and no_tub_takes_another(book, seeded) {
      every done in 0..at { is_prep_served(book, bowls, queue, book.preps[done].id) }
    }

    tub = bowls.first_where(bowl => bowl.id.formula == prep.id) else panic("a prep has no bowl")
    spec before = bowls
    bowls = serve(bowls, queue, :prep(prep.id), usable(book, tub))
    proof if is_well_formed(book) and no_tub_takes_another(book, seeded) {
      prove no_tub_takes_another(book, before)
      tubs_give_as_much(book, bowls, before, prep.id)
      prove every done in 0..at { is_prep_served(book, bowls, queue, book.preps[done].id) } by {
        drawing_alike_keeps_a_prep_served(book, bowls, before, queue, book.preps[done].id)
      }
    }
  }

  bowls
}

// What the bowls hold has left `supply` already. Top-ups come next, and rescues get what's spare.
fn serve(bowls: [Bowl], queue: [Turn], kind: Kind, supply: Int) -> List<Bowl> {
  proved require kind.is_from_tub() and is_queue_of(bowls, queue)
  claim are_rationings_of(result, bowls, kind) and is_queue_of(result, queue)
  claim every other: Kind { other == kind or draw_alike(result, bowls, other) }
  claim is_served(result, queue, kind, supply)

  left = supply - drawn(bowls, kind, :in_bowl)
  proof bowls_hold_their_draws(bowls, kind)
  topped = top_up(bowls, kind, left)
  proof rationing_keeps_the_queue(topped, bowls, queue)
  spare = left - drawn(bowls, kind, :under) + drawn(topped, kind, :short_in_top_up)
  spec before = topped
  served = ration(topped, queue, kind, spare)
  proof rationing_keeps_the_top_ups(served, before, kind, left)
  proof rationing_keeps_other_draws(served, bowls, kind)
  served
}

// What can be got out of a tub.
pub fn usable(book: Book, tub: Bowl) -> Int {
  claim result == tub_gives(book, tub)

  max(0, tub.target_total() - book.tub_scrapings)
}

// No levain or soaker is an ingredient of another.
pub spec fn no_tub_takes_another(book: Book, bowls: [Bowl]) -> Bool {
  every prep in book.preps {
    every tub in bowls {
      tub.id.formula != prep.id or every row in tub.rows { row.line.kind is not :prep(_) }
    }
  }
}
