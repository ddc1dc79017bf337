// Lemmas that carry the plan's promises through the top-ups and the rescues.
part of bake

// What `work_out` knows of its bake once every bowl has its additions.
spec fn is_worked_out_from(book: Book, bake: Bake, plan: Bake, weighings: [Weighing]) -> Bool {
  ingredients_add_up(book, plan)
    and have_their_additions([bake.feed], bake.feed_queue, [plan.feed], weighings)
    and have_their_additions(bake.bowls, bake.queue, plan.bowls, weighings)
    and is_served([bake.feed], bake.feed_queue, :jar, book.starter.in_jar)
    and is_served(bake.bowls, bake.queue, :starter, feed_gives(book, bake.feed))
    and every bowl: BowlId, line: Id {
      not book.is_marked(bowl) or written_in(weighings, bowl, line) is none
    }
}

// These are the rules that hold of any book.
proof fn additions_keep_the_rules(book: Book, bake: Bake, plan: Bake, weighings: [Weighing]) {
  require is_worked_out_from(book, bake, plan, weighings)
  claim ingredients_add_up(book, bake) and rescues_remove_nothing(book, bake, weighings)
  claim rescues_ask_for_the_formula(bake) and serves_the_starter(book, bake, weighings)
  claim never_gives_away_kept_starter(book, bake)

  same_plans_keep_the_promises(book, bake.bowls, plan.bowls)
  same_plan_is_tonights_feed(book, bake.feed, plan.feed, bake.bowls)
  serving_is_fair([bake.feed], bake.feed_queue, :jar, book.starter.in_jar, weighings)

  // The feed serves the levains just as the jar serves the feed.
  serving_is_fair(bake.bowls, bake.queue, :starter, feed_gives(book, bake.feed), weighings)
}

// These need a book that's well formed.
proof fn additions_keep_the_other_rules(book: Book, bake: Bake, plan: Bake, weighings: [Weighing]) {
  require is_well_formed(book) and is_worked_out_from(book, bake, plan, weighings)
  require fills_the_book(book, plan.bowls) and keeps_within_made_tubs(book, plan.bowls)
  require moves_only_for_made_tubs(book, plan)
  require every bowl in plan.bowls { has_its_boxes(bowl, weighings) }
  require if no_tub_takes_another(book, bake.bowls) {
    every prep in book.preps { is_prep_served(book, bake.bowls, bake.queue, prep.id) }
  }

  claim sets_the_starter_aside(book, bake) and serves_the_preps(book, bake, weighings)
  claim fills_the_book(book, bake.bowls) and leaves_made_bowls_alone(book, bake)
  claim shares_made_tubs_by_need(book, bake) and never_overspends_a_made_tub(book, bake)
  claim moves_only_for_made_tubs(book, bake) and every id: BowlId { shows_plan(bake, plan, id) }

  additions_keep_the_rules(book, bake, plan, weighings)
  same_plans_keep_the_promises(book, bake.bowls, plan.bowls)
  finds_the_same_plans(bake, plan)
  formulas_keep_to_their_stages(book, bake.bowls)
  preps_are_served_fairly(book, bake, weighings)
  same_plans_keep_within_made_tubs(book, bake.bowls, plan.bowls, weighings)
  only_more_than_a_need_is_over(book, bake.bowls)
  made_bowls_are_left_alone(book, bake)
  made_tubs_are_never_overspent(book, bake)
  if not book.is_marked(feed_id) { jar_fills_the_feed(book, bake.feed) }
  poured_is_spoken_for(bake.bowls, :starter)
  taken_is_poured(bake.bowls, :starter)
}

proof fn serving_is_fair(
  bowls: [Bowl],
  queue: [Turn],
  kind: Kind,
  supply: Int,
  weighings: [Weighing],
) {
  require kind.is_from_tub() and is_served(bowls, queue, kind, supply)
  require is_queue_of(bowls, queue) and is_in_order_of_need(bowls, queue, weighings)
  claim is_served_fairly(bowls, queue, kind, supply, weighings)

  draws_come_to_the_boxes(bowls, kind)
  queue_serves_in_turn(bowls, queue, kind, supply, weighings)
}

proof fn preps_are_served_fairly(book: Book, bake: Bake, weighings: [Weighing]) {
  require is_well_formed(book) and fills_the_book(book, bake.bowls)
  require every bowl in bake.bowls { follows_a_formula(book, bowl) }
  require is_queue_of(bake.bowls, bake.queue)
    and is_in_order_of_need(bake.bowls, bake.queue, weighings)
  require every prep in book.preps { is_prep_served(book, bake.bowls, bake.queue, prep.id) }
  claim every prep in book.preps { is_prep_served_fairly(book, bake, prep.id, weighings) }

  // A levain or a soaker has just one bowl.
  prove every prep in book.preps {
    every tub in bake.bowls {
      tub.id.formula != prep.id or tub.id == BowlId { formula: prep.id }
    }
  }

  prove every prep in book.preps {
    every tub in bake.bowls {
      if tub.id.formula == prep.id {
        is_served_fairly(bake.bowls, bake.queue, :prep(prep.id), tub_gives(book, tub), weighings)
      }
    }
  } by {
    serving_is_fair(bake.bowls, bake.queue, :prep(prep.id), tub_gives(book, tub), weighings)
  }
}

proof fn same_plans_keep_the_promises(book: Book, bowls: [Bowl], others: [Bowl]) {
  require have_same_plans(bowls, others)
  require every other in others { follows_a_formula(book, other) }
  claim every bowl in bowls { follows_a_formula(book, bowl) }
  claim if fills_the_book(book, others) { fills_the_book(book, bowls) }
  claim total_drawn(bowls, :starter, :planned) == total_drawn(others, :starter, :planned)

  replanning_keeps_the_promises(book, bowls, others)
  replanning_keeps_the_draws(bowls, others, :starter)
  if fills_the_book(book, others) { replanning_fills_the_book(book, bowls, others) }
}

proof fn same_plans_keep_within_made_tubs(
  book: Book,
  bowls: [Bowl],
  others: [Bowl],
  weighings: [Weighing],
) {
  require have_same_plans(bowls, others) and keeps_within_made_tubs(book, others)
  require every bowl in bowls { has_its_boxes(bowl, weighings) }
  require every other in others { has_its_boxes(other, weighings) }
  claim keeps_within_made_tubs(book, bowls)

  prove every mark in book.marks {
    if is_a_tub(book, mark) {
      is_tub_shared(bowls, scooped_from(mark.bowl.formula), made_tub_gives(book, mark))
    }
  } by {
    sharing_alike_keeps_the_shares(
      bowls,
      others,
      scooped_from(mark.bowl.formula),
      made_tub_gives(book, mark),
    )
  }

  prove every at, bowl in bowls { makes_up_its_weight(bowl) } by {
    same_plan_makes_its_weight(bowl, others[at])
  }
}

proof fn only_more_than_a_need_is_over(book: Book, bowls: [Bowl]) {
  require keeps_within_made_tubs(book, bowls)
  claim every bowl in bowls {
    every row in bowl.rows { row.is_overpoured() == row.is_too_much(row.written) }
  }
}

proof fn same_plan_makes_its_weight(bowl: Bowl, other: Bowl) {
  require has_same_plan(bowl, other) and makes_up_its_weight(other)
  claim makes_up_its_weight(bowl)

  prove bowl.rows.sum(row => row.from_tubs()) == other.rows.sum(row => row.from_tubs())
}

proof fn same_plan_is_tonights_feed(book: Book, feed: Bowl, other: Bowl, bowls: [Bowl]) {
  require has_same_plan(feed, other) and is_tonights_feed(book, other, bowls)
  claim is_tonights_feed(book, feed, bowls)
}

// With nothing written in it, a made bowl has no rescue.
proof fn made_bowls_are_left_alone(book: Book, bake: Bake) {
  require is_well_formed(book) and fills_the_book(book, bake.bowls)
  require is_tonights_feed(book, bake.feed, bake.bowls)
  require every bowl in bake.bowls {
    follows_a_formula(book, bowl) and asks_for_its_formula(bowl.rows)
  }

  require asks_for_its_formula(bake.feed.rows) and is_blank_if_made(book, bake.feed)
  require every bowl in bake.bowls { is_blank_if_made(book, bowl) }
  claim leaves_made_bowls_alone(book, bake)

  prove every mark in book.marks {
    bake.feed.id != mark.bowl or is_left_as_made(mark, bake.feed)
  }

  prove every mark in book.marks {
    every bowl in bake.bowls { bowl.id != mark.bowl or is_left_as_made(mark, bowl) }
  }
}

proof fn made_tubs_are_never_overspent(book: Book, bake: Bake) {
  require is_well_formed(book) and keeps_within_made_tubs(book, bake.bowls)
  require leaves_made_bowls_alone(book, bake)
  require is_tonights_feed(book, bake.feed, bake.bowls) and fills_the_book(book, bake.bowls)
  require every bowl in bake.bowls {
    follows_a_formula(book, bowl) and is_blank_if_made(book, bowl)
  }

  require is_served(bake.bowls, bake.queue, :starter, feed_gives(book, bake.feed))
  require every prep in book.preps { is_prep_served(book, bake.bowls, bake.queue, prep.id) }
  claim never_overspends_a_made_tub(book, bake)
  claim if book.is_marked(feed_id) {
    starter_left(book, bake)
      >= min(book.starter.kept + book.starter.to_sell, starter_not_taken(book, bake))
  }

  claim if book.is_marked(feed_id) {
    total_drawn(bake.bowls, :starter, :planned) + total_drawn(bake.bowls, :starter, :over)
      <= max(total_drawn(bake.bowls, :starter, :taken), feed_gives(book, bake.feed))
  }

  prove every tub in book.marks {
    if tub.bowl == feed_id { is_left_as_made(tub, bake.feed) }
  }

  prove every tub in book.marks {
    every bowl in bake.bowls {
      if is_a_tub(book, tub) and bowl.id.formula == tub.bowl.formula {
        bowl.id == tub.bowl and is_left_as_made(tub, bowl)
      }
    }
  }

  prove every tub in book.marks {
    every bowl in [bake.feed] + bake.bowls {
      if is_left_as_made(tub, bowl) { bowl.rows.sum(row => row.target) == tub.weights.sum() }
    }
  }

  prove every tub in book.marks {
    if is_a_tub(book, tub) {
      is_rationed(bake.bowls, scooped_from(tub.bowl.formula), made_tub_gives(book, tub))
    }
  }

  prove every tub in book.marks {
    if is_a_tub(book, tub) {
      is_within_supply(bake.bowls, scooped_from(tub.bowl.formula), made_tub_gives(book, tub))
    }
  } by {
    made_tub_is_never_overspent(
      bake.bowls,
      scooped_from(tub.bowl.formula),
      made_tub_gives(book, tub),
    )
  }
}

spec fn is_within_supply(bowls: [Bowl], kind: Kind, supply: Int) -> Bool {
  spoken_for = total_drawn(bowls, kind, :planned) + total_drawn(bowls, kind, :over)
  given = spoken_for + total_drawn(bowls, kind, :extra) - total_drawn(bowls, kind, :short_in_top_up)
  taken = total_drawn(bowls, kind, :taken)
  given == in_bowls(bowls, kind) + to_add(bowls, kind)
    and max(given, spoken_for) <= max(taken, supply)
    and taken <= total_drawn(bowls, kind, :poured)
}

proof fn made_tub_is_never_overspent(bowls: [Bowl], kind: Kind, supply: Int) {
  require is_tub_shared(bowls, kind, supply) and is_rationed(bowls, kind, supply)
  require every bowl in bowls {
    every row in bowl.rows { not row.is_made() or row.written is none }
  }

  claim is_within_supply(bowls, kind, supply)

  draws_come_to_the_boxes(bowls, kind)
  taken_is_poured(bowls, kind)
  taken_and_shared_are_spoken_for(bowls, kind)
}

proof fn taken_and_shared_are_spoken_for(bowls: [Bowl], kind: Kind) {
  require every bowl in bowls {
    every row in bowl.rows {
      row.draw(kind, :planned) + row.draw(kind, :over)
        == row.draw(kind, :taken) + row.draw(kind, :share)
    }
  }

  claim total_drawn(bowls, kind, :planned) + total_drawn(bowls, kind, :over)
    == total_drawn(bowls, kind, :taken) + total_drawn(bowls, kind, :share)
}

proof fn draws_come_to_the_boxes(bowls: [Bowl], kind: Kind) {
  spec under = total_drawn(bowls, kind, :under)
  claim in_bowls(bowls, kind)
    == total_drawn(bowls, kind, :planned) + total_drawn(bowls, kind, :over) - under
  claim to_add(bowls, kind)
    == under - total_drawn(bowls, kind, :short_in_top_up) + total_drawn(bowls, kind, :extra)

  if bowls.last() is some(last) {
    draws_come_to_the_boxes(bowls[..bowls.size - 1], kind)
    draws_come_to_its_boxes(last.rows, kind)
  }
}

proof fn draws_come_to_its_boxes(rows: [Row], kind: Kind) {
  spec under = rows_drawn(rows, kind, :under)
  claim rows.sum(row => if row.line.kind == kind { row.written else row.planned } else { 0 })
    == rows_drawn(rows, kind, :planned) + rows_drawn(rows, kind, :over) - under
  claim rows.sum(row => if row.line.kind == kind { row.to_add() } else { 0 })
    == under - rows_drawn(rows, kind, :short_in_top_up) + rows_drawn(rows, kind, :extra)

  if rows.size > 0 { draws_come_to_its_boxes(rows[..rows.size - 1], kind) }
}

// The feed is never planned to take more than the jar holds, so it can always be topped up.
proof fn jar_fills_the_feed(book: Book, feed: Bowl) {
  require is_well_formed(book) and is_feed_of(book, feed) and has_all_from_the_stores(feed)
  require is_rationed([feed], :jar, book.starter.in_jar)
  claim feed.rows.sum(row => row.target) >= feed.total

  prove every at, row in feed.rows { at == 0 or not row.line.kind.is_from_tub() }
  prove every part: Part { rows_drawn(feed.rows[1..], :jar, part) == 0 }
  prove every part: Part {
    total_drawn([feed], :jar, part) == feed.rows[0].draw(:jar, part)
  }

  prove feed.rows[0].short_in_top_up() == 0
  prove every row in feed.rows { row.target >= row.planned }
}

proof fn poured_is_spoken_for(bowls: [Bowl], kind: Kind) {
  claim total_drawn(bowls, kind, :poured)
    <= total_drawn(bowls, kind, :planned) + total_drawn(bowls, kind, :over)

  if bowls.size > 0 { poured_is_spoken_for(bowls[..bowls.size - 1], kind) }
}

proof fn taken_is_poured(bowls: [Bowl], kind: Kind) {
  claim total_drawn(bowls, kind, :taken) <= total_drawn(bowls, kind, :poured)

  prove every bowl in bowls {
    rows_drawn(bowl.rows, kind, :taken) <= rows_drawn(bowl.rows, kind, :poured)
  }
}

proof fn finds_the_same_plans(bake: Bake, plan: Bake) {
  require has_same_plan(bake.feed, plan.feed) and have_same_plans(bake.bowls, plan.bowls)
  require plan.bowls.all_distinct(bowl => bowl.id)
  claim every id: BowlId { shows_plan(bake, plan, id) }
}

proof fn formulas_keep_to_their_stages(book: Book, bowls: [Bowl]) {
  require is_well_formed(book) and every bowl in bowls { follows_a_formula(book, bowl) }
  claim no_tub_takes_another(book, bowls)
  claim every bowl in bowls {
    every row in bowl.rows { row.line.kind != :jar }
  }
}
