// Serves the additions from a tub, made or not: first the top-ups, and then the rescues. This never
// moves a planned weight, as the sharing in ../made_tubs does.
import ../book { Book, Id, Kind, is_well_formed }
import ../bowls { Bowl, Part, drawn, total_drawn }
import ../promises/supplies { for_top_ups, is_prep_served, is_served, tub_gives }
import ./rations {
  are_rationings_of, differ_only_in_targets, keeps_other_targets, ration,
  rationing_keeps_other_draws,
}
import ./top_ups { rationing_keeps_the_top_ups, top_up }
import ./turns { Turn, is_queue_of, rationing_keeps_the_queue }

part proofs/serving

// Serves each levain and soaker in turn.
pub fn serve_preps(book: Book, seeded: [Bowl], queue: [Turn]) -> List<Bowl> {
  proved require is_queue_of(seeded, queue)
  claim differ_only_in_targets(result, seeded) and is_queue_of(result, queue)
  claim every kind: Kind { kind is :prep(_) or draw_alike(result, seeded, kind) }
  claim if is_well_formed(book) and no_tub_takes_another(book, result) {
    every prep in book.preps { is_prep_served(book, result, queue, prep.id) }
  }

  var bowls: List<Bowl> = seeded
  for at, prep in book.preps {
    // Serving one tub leaves what's drawn from every other as it was.
    invariant differ_only_in_targets(bowls, seeded) and is_queue_of(bowls, queue)
    invariant every kind: Kind {
      (any done in 0..at { kind == :prep(book.preps[done].id) }) or draw_alike(bowls, seeded, kind)
    }

    invariant if is_well_formed(book) and no_tub_takes_another(book, seeded) {
      every done in 0..at { is_prep_served(book, bowls, queue, book.preps[done].id) }
    }

    tub = bowls.first_where(bowl => bowl.id.formula == prep.id) else panic("a prep has no bowl")
    spec before = bowls
    bowls = serve(bowls, queue, :prep(prep.id), usable(book, tub))
    proof if is_well_formed(book) and no_tub_takes_another(book, seeded) {
      prove no_tub_takes_another(book, before)
      tubs_give_as_much(book, bowls, before, prep.id)
      prove every done in 0..at { is_prep_served(book, bowls, queue, book.preps[done].id) } by {
        drawing_alike_keeps_a_prep_served(book, bowls, before, queue, book.preps[done].id)
      }
    }
  }

  bowls
}

// What the bowls hold has left `supply` already. Top-ups come next, and rescues get what's spare.
pub fn serve(bowls: [Bowl], queue: [Turn], kind: Kind, supply: Int) -> List<Bowl> {
  proved require kind.is_from_tub() and is_queue_of(bowls, queue)
  claim are_rationings_of(result, bowls, kind) and is_queue_of(result, queue)
  claim every other: Kind { other == kind or draw_alike(result, bowls, other) }
  claim is_served(result, queue, kind, supply)

  spare = supply - drawn(bowls, kind, :planned) - drawn(bowls, kind, :over)
  left = spare + drawn(bowls, kind, :under)
  topped = top_up(bowls, kind, left)
  proof rationing_keeps_the_queue(topped, bowls, queue)
  short = drawn(topped, kind, :short_in_top_up)
  spec before = topped
  served = ration(topped, queue, kind, spare + short)
  proof rationing_keeps_the_top_ups(served, before, kind, left)
  proof rationing_keeps_other_draws(served, bowls, kind)
  served
}

// What can be got out of a tub.
pub fn usable(book: Book, tub: Bowl) -> Int {
  claim result == tub_gives(book, tub)

  max(0, tub.target_total() - book.tub_scrapings)
}
