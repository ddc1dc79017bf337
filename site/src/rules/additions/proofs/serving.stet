// Lemmas that show that serving one tub leaves the others as they were served.
part of serving

// Whether they take as much of one kind of thing, row by row.
spec fn draw_alike(bowls: [Bowl], others: [Bowl], kind: Kind) -> Bool {
  differ_only_in_targets(bowls, others)
    and (every part: Part {
      total_drawn(bowls, kind, part) == total_drawn(others, kind, part)
    })
    and every at, bowl in bowls {
      every count, row in bowl.rows {
        row.line.kind != kind or row.target == others[at].rows[count].target
      }
    }
}

proof fn drawing_alike_is_served_alike(
  bowls: [Bowl],
  others: [Bowl],
  queue: [Turn],
  kind: Kind,
  supply: Int,
) {
  require draw_alike(bowls, others, kind) and is_served(others, queue, kind, supply)
  claim is_served(bowls, queue, kind, supply)

  rationing_keeps_the_top_ups(bowls, others, kind, for_top_ups(others, kind, supply))
}

// A tub stays within what it holds while another is served.
proof fn drawing_alike_keeps_a_prep_served(
  book: Book,
  bowls: [Bowl],
  others: [Bowl],
  queue: [Turn],
  prep: Id,
) {
  require draw_alike(bowls, others, :prep(prep)) and is_prep_served(book, others, queue, prep)
  require every at, tub in others {
    tub.id.formula != prep or tub_gives(book, bowls[at]) == tub_gives(book, tub)
  }

  claim is_prep_served(book, bowls, queue, prep)

  prove every at, tub in others {
    if tub.id.formula == prep and is_served(others, queue, :prep(prep), tub_gives(book, tub)) {
      bowls[at].id.formula == prep
        and is_served(bowls, queue, :prep(prep), tub_gives(book, bowls[at]))
    }
  } by {
    drawing_alike_is_served_alike(bowls, others, queue, :prep(prep), tub_gives(book, tub))
  }
}

// Serving one tub doesn't change how much any tub holds.
proof fn tubs_give_as_much(book: Book, bowls: [Bowl], before: [Bowl], served: Id) {
  require no_tub_takes_another(book, before) and differ_only_in_targets(bowls, before)
  require every at, bowl in bowls { keeps_other_targets(bowl, before[at], :prep(served)) }
  claim every prep in book.preps {
    every at, tub in before {
      tub.id.formula != prep.id or tub_gives(book, bowls[at]) == tub_gives(book, tub)
    }
  }
}

proof fn serving_gives_the_additions(
  bowls: [Bowl],
  rescued: [Bowl],
  queue: [Turn],
  planned: [Bowl],
  weighings: [Weighing],
) {
  require differ_only_in_targets(bowls, rescued) and have_same_plans(rescued, planned)
  require is_queue_of(bowls, queue) and is_in_order_of_need(rescued, queue, weighings)
  require every bowl in rescued { is_rescued_by(bowl, weighings) }
  require every bowl in bowls { has_all_from_the_stores(bowl) }
  claim have_their_additions(bowls, queue, planned, weighings)

  rationing_keeps_the_order(bowls, rescued, queue, weighings)
  prove every at, bowl in bowls { asks_for_its_formula(bowl.rows) } by {
    rationing_keeps_what_is_asked(bowl, rescued[at])
  }
}

proof fn rationing_keeps_what_is_asked(bowl: Bowl, other: Bowl) {
  require differs_only_in_targets(bowl, other) and asks_for_its_formula(other.rows)
  claim asks_for_its_formula(bowl.rows)
}
