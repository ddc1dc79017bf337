// Lemmas that carry the plan's promises through the rescues and the rations.
part of bake

// Whether they're the same bowls as planned, in any order.
spec fn have_same_plans(bowls: [Bowl], others: [Bowl]) -> Bool {
  (every bowl in bowls {
    any other in others { has_same_plan(bowl, other) }
  })
    and (every other in others {
      any bowl in bowls { has_same_plan(bowl, other) }
    })
    and bowls.all_distinct(bowl => bowl.id) == others.all_distinct(bowl => bowl.id)
    and (every kind: Kind {
      total_drawn(bowls, kind, :planned) == total_drawn(others, kind, :planned)
    })
    and (every formula: Id { bowl_count(bowls, formula) == bowl_count(others, formula) })
    and every formula: Id, scrapings: Int, piece: Int {
      planned_yield(bowls, formula, scrapings, piece)
        == planned_yield(others, formula, scrapings, piece)
    }
}

proof fn rationing_keeps_the_plans(bowls: [Bowl], others: [Bowl]) {
  require differ_only_in_targets(bowls, others)
  claim have_same_plans(bowls, others)
}

proof fn same_plans_keep_the_promises(book: Book, bowls: [Bowl], others: [Bowl]) {
  require have_same_plans(bowls, others)
  require every other in others { follows_a_formula(book, other) }
  claim every bowl in bowls { follows_a_formula(book, bowl) }
  claim if fills_the_book(book, others) { fills_the_book(book, bowls) }

  prove every bowl in bowls {
    every other in others {
      if has_same_plan(bowl, other) { follows_a_formula(book, bowl) }
    }
  } by {
    same_plan_follows_the_formula(book, bowl, other)
  }
}

proof fn same_plan_follows_the_formula(book: Book, bowl: Bowl, other: Bowl) {
  require has_same_plan(bowl, other) and follows_a_formula(book, other)
  claim follows_a_formula(book, bowl)

  prove every bread in book.breads {
    if is_load_of(book, bread, other) { is_load_of(book, bread, bowl) }
  }

  prove every prep in book.preps {
    if is_tub_of(prep, other) { is_tub_of(prep, bowl) }
  }
}

proof fn finds_the_same_plans(bake: Bake, plan: Bake) {
  require has_same_plan(bake.feed, plan.feed) and have_same_plans(bake.bowls, plan.bowls)
  require plan.bowls.all_distinct(bowl => bowl.id)
  claim every id: BowlId { shows_plan(bake, plan, id) }
}

proof fn rationing_keeps_what_is_asked(bowl: Bowl, other: Bowl) {
  require differs_only_in_targets(bowl, other) and asks_for_its_formula(other.rows)
  claim asks_for_its_formula(bowl.rows)

  prove every at, lead in other.rows {
    if leads_the_rescue(lead, other.rows) { leads_the_rescue(bowl.rows[at], bowl.rows) }
  }
}

// Whether they take as much of one kind of thing, row by row.
spec fn draw_alike(bowls: [Bowl], others: [Bowl], kind: Kind) -> Bool {
  differ_only_in_targets(bowls, others)
    and (every part: Part {
      total_drawn(bowls, kind, part) == total_drawn(others, kind, part)
    })
    and every at, bowl in bowls {
      every count, row in bowl.rows {
        row.line.kind != kind or row.target == others[at].rows[count].target
      }
    }
}

proof fn drawing_alike_keeps_the_shares(bowls: [Bowl], others: [Bowl], queue: [Turn], kind: Kind) {
  require draw_alike(bowls, others, kind)
  claim every supply: Int {
    if is_shared(others, queue, kind, supply) { is_shared(bowls, queue, kind, supply) }
  }
}

spec fn no_tub_takes_another(book: Book, bowls: [Bowl]) -> Bool {
  every prep in book.preps {
    every tub in bowls {
      tub.id.formula != prep.id or every row in tub.rows { row.line.kind is not :prep(_) }
    }
  }
}

proof fn formulas_keep_to_their_stages(book: Book, bowls: [Bowl]) {
  require is_well_formed(book) and every bowl in bowls { follows_a_formula(book, bowl) }
  claim no_tub_takes_another(book, bowls)
  claim every bowl in bowls {
    every row in bowl.rows { row.line.kind != :jar }
  }
}

// Sharing out one tub doesn't change how much any tub holds.
proof fn tubs_give_as_much(book: Book, bowls: [Bowl], before: [Bowl], shared: Id) {
  require no_tub_takes_another(book, before) and differ_only_in_targets(bowls, before)
  require every at, bowl in bowls { keeps_other_targets(bowl, before[at], :prep(shared)) }
  claim every prep in book.preps {
    every at, tub in before {
      tub.id.formula != prep.id or tub_gives(book, bowls[at]) == tub_gives(book, tub)
    }
  }
}

proof fn tubs_serve_in_turn(book: Book, bowls: [Bowl], queue: [Turn], weighings: [Weighing]) {
  require is_queue_of(bowls, queue) and is_in_order_of_need(bowls, queue, weighings)
  require every prep in book.preps { stays_within_tub(book, bowls, queue, prep.id) }
  claim every prep in book.preps { are_served_in_turn(bowls, :prep(prep.id), weighings) }

  prove every prep in book.preps {
    every tub in bowls {
      if is_shared(bowls, queue, :prep(prep.id), tub_gives(book, tub)) {
        are_served_in_turn(bowls, :prep(prep.id), weighings)
      }
    }
  } by {
    queue_serves_in_turn(bowls, queue, :prep(prep.id), tub_gives(book, tub), weighings)
  }
}
