// Lemmas that show that a box which was over its share stays so, since the shares only fall.
part of shares

spec fn keep_their_boxes(rows: [Row], kind: Kind, supply: Int) -> Bool {
  every row in rows {
    row.is_made()
      or not row.is_over_share
      or keeps_its_box(row, left_of(rows, kind, supply), rows_drawn(rows, kind, :asked))
  }
}

proof fn keeping_boxes_lowers_the_shares(kept: [Row], rows: [Row], kind: Kind, supply: Int) {
  require kind.is_from_tub() and every row in rows { row.line.kind == kind }
  require kept.size == rows.size and every at, row in kept { row == rows[at].keeping_its_box() }
  require are_shared_by_need(rows, kind, supply) and keep_their_boxes(rows, kind, supply)
  claim keep_their_boxes(kept, kind, supply)

  (left, asked) = (left_of(rows, kind, supply), rows_drawn(rows, kind, :asked))
  (held, freed) = (left - left_of(kept, kind, supply), asked - rows_drawn(kept, kind, :asked))

  kept_boxes_hold_their_shares(kept, rows, kind, left, asked)
  prove every row in kept {
    if not row.is_made() and row.is_over_share {
      is_at_least_a_share(row.in_bowl(), row.needed else 0, left - held, asked - freed)
    }
  } by {
    shares_fall(row.in_bowl(), row.needed else 0, left, asked, held, freed)
  }
}

// The boxes that are newly kept hold at least their shares between them.
proof fn kept_boxes_hold_their_shares(kept: [Row], rows: [Row], kind: Kind, left: Int, asked: Int) {
  require asked >= 0 and kept.size == rows.size
  require every at, row in kept { row == rows[at].keeping_its_box() }
  require every row in rows {
    if row.is_sharing() and row.is_overpoured() {
      is_at_least_a_share(row.in_bowl(), row.needed else 0, left, asked)
    }
  }

  spec held = rows_drawn(kept, kind, :taken) - rows_drawn(rows, kind, :taken)
  spec freed = rows_drawn(rows, kind, :asked) - rows_drawn(kept, kind, :asked)
  claim held >= 0 and freed >= 0 and holds_its_part(held, freed, left, asked)

  if rows.last() is some(last) {
    at = rows.size - 1
    kept_boxes_hold_their_shares(kept[..at], rows[..at], kind, left, asked)
    grams = kept[at].draw(kind, :taken) - last.draw(kind, :taken)
    need = last.draw(kind, :asked) - kept[at].draw(kind, :asked)
    parts_add_up(held - grams, freed - need, grams, need, left, asked)
  }
}

spec fn holds_its_part(grams: Int, need: Int, left: Int, asked: Int) -> Bool {
  opaque
  left > asked or grams * asked >= max(0, left) * need
}

proof fn parts_add_up(held: Int, freed: Int, grams: Int, need: Int, left: Int, asked: Int) {
  require asked >= 0 and grams >= 0 and need >= 0 and holds_its_part(held, freed, left, asked)
  require need == 0 or is_at_least_a_share(grams, need, left, asked)
  claim holds_its_part(held + grams, freed + need, left, asked)
}

proof fn shares_fall(grams: Int, need: Int, left: Int, asked: Int, held: Int, freed: Int) {
  require grams >= 0 and need >= 0 and held >= 0 and 0 <= freed <= asked
  require is_at_least_a_share(grams, need, left, asked) and holds_its_part(held, freed, left, asked)
  claim is_at_least_a_share(grams, need, left - held, asked - freed)

  if grams < need and left > held {
    // What's left for each gram of need is no more than it was.
    prove (left - held) * asked <= left * (asked - freed)
    prove grams * asked * (asked - freed) >= left * need * (asked - freed)
  }
}
