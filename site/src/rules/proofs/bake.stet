// Lemmas that carry the plan's promises through the rescues and the rations.
part of bake

spec fn differ_only_in_targets(bowls: [Bowl], others: [Bowl]) -> Bool {
  bowls.size == others.size
    and every at, bowl in bowls { differs_only_in_targets(bowl, others[at]) }
}

// Whether they're the same bowls as planned, in any order.
spec fn have_same_plans(bowls: [Bowl], others: [Bowl]) -> Bool {
  (every bowl in bowls {
    any other in others { has_same_plan(bowl, other) }
  })
    and (every other in others {
      any bowl in bowls { has_same_plan(bowl, other) }
    })
    and bowls.all_distinct(bowl => bowl.id) == others.all_distinct(bowl => bowl.id)
    and (every kind: Kind {
      total_drawn(bowls, kind, :planned) == total_drawn(others, kind, :planned)
    })
    and every formula: Id, scrapings: Int {
      planned_yield(bowls, formula, scrapings) == planned_yield(others, formula, scrapings)
    }
}

proof fn rationing_keeps_the_plans(bowls: [Bowl], others: [Bowl]) {
  require differ_only_in_targets(bowls, others)
  claim have_same_plans(bowls, others)
}

proof fn same_plans_keep_the_promises(book: Book, bowls: [Bowl], others: [Bowl]) {
  require have_same_plans(bowls, others)
  require every other in others { follows_a_formula(book, other) }
  claim every bowl in bowls { follows_a_formula(book, bowl) }
  claim if fills_the_book(book, others) { fills_the_book(book, bowls) }
}

proof fn rationing_keeps_what_is_asked(bowl: Bowl, other: Bowl) {
  require differs_only_in_targets(bowl, other) and asks_for_its_formula(other.rows)
  claim asks_for_its_formula(bowl.rows)

  prove every at, lead in other.rows {
    if leads_the_rescue(lead, other.rows) { leads_the_rescue(bowl.rows[at], bowl.rows) }
  }
}
