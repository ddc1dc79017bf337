// Says which bowls have been written on, so that yesterday's slips aren't taken for today's.
import widgets/dialog
import ../rules/bake { in_unmade_bowls, starter_to_keep }
import ../rules/bowls { BowlId }
import ../rules/fields { Cell }
import ../rules/weighings { Weighing, bowls_written }
import ../state/desk
import ./anchors { anchor_of }

pub view Weighed() {
  live counted = in_unmade_bowls(desk.book, desk.weighings)
  live written = bowls_written(@counted.filter(it => has_box(it)))
  live stranded = bowls_written(@counted.filter(it => not has_box(it)))

  <div class="weighed">
    <p>
      if @written.is_empty() {
        "No actual weights are written "
        if desk.book.marks.is_empty() {
          "on this sheet."
        } else {
          "for a bowl that’s still to make."
        }
      } else {
        "Actual weights are written for "
      }
      for at, bowl in @written key at {
        if at > 0 { " · " }
        <a href="#{anchor_of(bowl)}">{desk.sheet.ledger.name_of(bowl)}</a>
      }
    </p>
    <button class="small" disabled={desk.is_in_pencil} on.click={await begin_day()}>
      "Start a new day"
    </button>
  </div>
  for at, bowl in @stranded key at { <Stranded bowl={bowl}/> }
}

fn has_box(weighing: Weighing) -> Bool {
  desk.sheet.ledger.has(:weight(Cell { bowl: weighing.bowl, line: weighing.line }))
}

// A change to the book can take away a line, a load or a formula that she has begun to weigh.
view Stranded(bowl: BowlId) {
  <p class="alert warning stranded">
    if desk.sheet.ledger.has(:total(bowl)) {
      "{desk.sheet.ledger.name_of(bowl)} has an actual weight for something that’s no longer in its formula. It isn’t counted."
    } else if desk.book.bread(bowl.formula) is some(bread) {
      "Load {bowl.load} of {bread.name} has actual weights, but is no longer on the sheet. They aren’t counted unless it comes back."
    } else {
      "A bowl has actual weights, but its formula has been removed. They aren’t counted."
    }
  </p>
}

fn begin_day() {
  marks = if desk.book.marks.is_empty() { "" } else { " and the marks on made bowls" }
  detail = "The actual weights{marks} are wiped, and orders and formulas stay. {about_the_jar()}"
  if await dialog.confirm("Start a new day?", detail: detail, accept: "Start it") {
    desk.make([:new_day])
  }
}

fn about_the_jar() -> Text {
  (kept, left) = (desk.book.starter.kept, starter_to_keep(desk.book, desk.sheet.bake))
  if kept == 0 {
    return "You kept no starter back, so write in what the jar holds."
  }

  if left == kept { return "The jar holds the starter that you kept back." }
  "By those weights, just {left.with_commas()} g of the kept starter is left for the jar, so check it."
}
