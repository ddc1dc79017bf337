// Works the whole sheet out: backward to the plan, and then forward through what was weighed.
import ./additions/serving {
  add_to_bowls, add_to_feed, have_their_additions, no_tub_takes_another, usable,
}
import ./additions/turns { Turn, is_in_order_of_need, is_queue_of, queue_serves_in_turn }
import ./book { Book, Id, Kind, is_well_formed }
import ./bowls { Bake, Bowl, BowlId, Part, Row, drawn, feed_id, rows_drawn, total_drawn }
import ./made_tubs/replanning {
  replanning_fills_the_book, replanning_keeps_the_draws, replanning_keeps_the_promises,
  sharing_alike_keeps_the_shares,
}
import ./marks { scooped_from }
import ./plan { plan_bake }
import ./promises/made_bowls { is_blank_if_made, is_left_as_made, leaves_made_bowls_alone }
import ./promises/planning {
  fills_the_book, follows_a_formula, has_same_plan, have_same_plans, ingredients_add_up, is_feed_of,
  is_tonights_feed,
}
import ./promises/rescues {
  asks_for_its_formula, has_all_from_the_stores, rescues_ask_for_the_formula,
  rescues_remove_nothing,
}
import ./promises/sharing {
  has_its_boxes, is_a_tub, is_tub_shared, keeps_within_made_tubs, made_tub_gives,
  makes_up_its_weight, moves_only_for_made_tubs, never_overspends_a_made_tub,
  shares_made_tubs_by_need, shows_plan, writing_moves_only_shares,
}
import ./promises/starter {
  never_gives_away_kept_starter, potted, sets_the_starter_aside, starter_left, starter_not_taken,
}
import ./promises/supplies {
  feed_gives, in_bowls, is_prep_served, is_prep_served_fairly, is_rationed, is_served,
  is_served_fairly, serves_the_preps, serves_the_starter, to_add, tub_gives,
}
import ./weighings { Weighing, without_bowl, written_in }

part proofs/bake

// Each claim is a rule that README.md says is proved, and README.md gives its name. The terms are
// defined in promises/.
pub fn work_out(book: Book, written: [Weighing]) -> Bake {
  spec counted = in_unmade_bowls(book, written)
  claim ingredients_add_up(book, result)
  claim rescues_remove_nothing(book, result, counted)
  claim rescues_ask_for_the_formula(result)
  claim serves_the_starter(book, result, counted)
  claim never_gives_away_kept_starter(book, result)

  // Every book that the page can hold is well formed, which `Day.read` and `Day.apply` claim.
  claim if is_well_formed(book) {
    sets_the_starter_aside(book, result)
      and serves_the_preps(book, result, counted)
      and fills_the_book(book, result.bowls)
      and leaves_made_bowls_alone(book, result)
      and shares_made_tubs_by_need(book, result)
      and never_overspends_a_made_tub(book, result)
      and writing_moves_only_shares(book, written, result)
  }

  plan = plan_bake(book, written)
  weighings = in_unmade_bowls(book, written)

  // The feed comes first, since a rescued feed has more to give to the levains.
  (feed, feed_queue) = add_to_feed(book, plan.feed, weighings)
  (bowls, queue) = add_to_bowls(book, plan.bowls, feed, weighings)
  bake = Bake { feed, bowls, feed_queue, queue }
  proof {
    additions_keep_the_rules(book, bake, plan, weighings)
    if is_well_formed(book) { additions_keep_the_other_rules(book, bake, plan, weighings) }
  }

  // The lemma speaks of `plan`, and the claim of the call that made it.
  prove if is_well_formed(book) { writing_moves_only_shares(book, written, bake) }
  bake
}

// A made bowl's weighings are set aside, in case she takes the mark back.
pub fn in_unmade_bowls(book: Book, weighings: [Weighing]) -> List<Weighing> {
  claim every bowl: BowlId, line: Id {
    written_in(result, bowl, line)
      == if book.is_marked(bowl) { none } else { written_in(weighings, bowl, line) }
  }

  weighings.filter(it => not book.is_marked(it.bowl))
}

// Whatever she writes in an empty bowl's boxes, clearing them leaves the sheet as it was before.
pub proof fn clearing_restores_the_sheet(
  book: Book,
  before: [Weighing],
  writing: [Weighing],
  after: [Weighing],
  bowl: BowlId,
) {
  require every weighing in before { weighing.bowl != bowl }
  require every weighing in writing { weighing.bowl == bowl }
  require after == before + writing
  claim identical(work_out(book, without_bowl(after, bowl)), work_out(book, before))
}

// As much of the kept starter as can still be set aside, given what she has written is in the
// levains, and what the made ones hold.
pub fn starter_to_keep(book: Book, bake: Bake) -> Int {
  claim 0 <= result <= book.starter.kept

  starter_unpoured(book, bake).clamp(0, book.starter.kept)
}

// As much of the shop's order as can be potted up without spending what's kept back.
pub fn starter_to_pot(book: Book, bake: Bake) -> Int {
  claim result == potted(book, bake)

  (starter_unpoured(book, bake) - book.starter.kept).clamp(0, book.starter.to_sell)
}

fn starter_unpoured(book: Book, bake: Bake) -> Int {
  usable(book, bake.feed) - drawn(bake.bowls, :starter, :poured)
}
