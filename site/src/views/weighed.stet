// Says which bowls have been written on, so that yesterday's slips aren't taken for today's.
import widgets/dialog
import ../rules/bake { starter_to_keep }
import ../rules/bowls { BowlId }
import ../state/desk

pub view Weighed() {
  live written = desk.written_bowls.filter(bowl => desk.sheet.ledger.has(:total(bowl)))
  live stranded = desk.written_bowls.filter(bowl => not @written.has(bowl))

  <div class="weighed">
    <p>
      if @written.is_empty() {
        "No actual weights are written on this sheet."
      } else {
        "Actual weights are written for "
      }
      for at, bowl in @written key at {
        if at > 0 { " · " }
        <a href="#bowl-{bowl.formula}-{bowl.load}">{desk.sheet.ledger.name_of(bowl)}</a>
      }
    </p>
    <button class="small" disabled={desk.is_in_pencil} on.click={await begin_day()}>
      "Start a new day"
    </button>
  </div>
  for at, bowl in @stranded key at { <Stranded bowl={bowl}/> }
}

// A smaller order or a larger mixer can take away a load that she has begun to weigh.
view Stranded(bowl: BowlId) {
  bread = desk.book.bread(bowl.formula) else return

  <p class="alert warning stranded">
    "Load {bowl.load} of {bread.name} has actual weights, but is no longer on the sheet. They aren’t counted unless it comes back."
  </p>
}

fn begin_day() {
  detail = "The actual weights are wiped, and orders and formulas stay. {about_the_jar()}"
  if await dialog.confirm("Start a new day?", detail: detail, accept: "Start it") {
    desk.make([:new_day])
  }
}

fn about_the_jar() -> Text {
  (kept, left) = (desk.book.starter.kept, starter_to_keep(desk.book, desk.sheet.bake))
  if kept == 0 {
    return "You kept no starter back, so write in what the jar holds."
  }

  if left == kept { return "The jar holds the starter that you kept back." }
  "By those weights, just {left.with_commas()} g of the kept starter is left for the jar, so check it."
}
