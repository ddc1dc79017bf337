// What the sheet says when a made tub has less left than the other bowls need.
import ../rules/book { Kind }
import ../rules/bowls { Bowl }
import ../rules/fields { cell_of }
import ../state/desk
import ./number { Number }
import ./tub_words { overdraft_outcome, sort_of, withholding }

pub view TubShortage(kind: Kind) {
  sort = sort_of(desk.book, kind)

  if desk.overdrawn.has(kind) {
    <p class="shortage" role="status">
      <strong>"It’s overdrawn, at " <Number of={:remainder(kind)}/> ". "</strong>
      {overdraft_outcome(sort)}
    </p>
  }
  if desk.sheet.ledger.has(:tub_short(kind)) {
    <p class="shortage" role="status">
      <strong>"It’s " <Number of={:tub_short(kind)}/> " short "</strong>
      if has_box_over_its_share(kind) {
        "of what unmade bowls need, after what’s in their boxes."
      } else {
        "of the " <Number of={:asked(kind)}/> " that unmade bowls need."
      }
      if withholding(sort) is some(words) { " {words}" }
    </p>
  }
}

fn has_box_over_its_share(kind: Kind) -> Bool {
  desk.sheet.bake.bowls.any(bowl => {
    bowl.rows.any(row => row.line.kind == kind and row.is_over_share)
  })
}

pub view BowlShortage(bowl: Bowl) {
  if not bowl.is_short_in_plan() { return }
  <p class="shortage">
    for row in bowl.rows.filter(it => it.short_in_plan() > 0) key row.line.id {
      <strong>
        "Planned " <Number of={:short_in_plan(cell_of(bowl, row))}/> " short of {row.line.name}. "
      </strong>
    }
    "The stores make up the weight."
  </p>
}
