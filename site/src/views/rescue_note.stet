// What the sheet says about a bowl once something has been written in its boxes.
import ../rules/additions/rescue { worst_overpour }
import ../rules/additions/stretch { verdict_on }
import ../rules/book { Grams }
import ../rules/bowls { Bowl, Row }
import ../rules/day { Edit }
import ../rules/fields { cell_of }
import ../state/desk
import ./number { Number }
import ./tub_words { consolation, overdraft_advice, sort_of }

pub view RescueNote(bowl: Bowl) {
  live lead = worst_overpour(bowl, desk.weighings)
  live is_pending = bowl.has_additions()
  live way_back: Edit = if @lead is none { :rub_out_bowl(bowl.id) } else { :undo_rescue(bowl.id) }

  <div class="note" class.pending={@is_pending}>
    <div role="status">
      if @lead is some(row) {
        <p>
          <strong>
            "{row.line.name} went " <Number of={:overpour(cell_of(bowl, row))}/> " over. "
          </strong>
          if @is_pending {
            "Take nothing out, and add what’s in red."
          } else {
            "There’s nothing more to add."
          }
        </p>
        <Surplus bowl={bowl}/>
      } else if @is_pending {
        <p>"Nothing is over. Top up what’s in red."</p>
      } else if bowl.target_total() < bowl.total {
        <p>"Nothing is over, and there’s nothing more to add."</p>
      } else {
        <p>"What’s written is just as planned."</p>
      }
      for row in bowl.rows key row.line.id { <Stretch bowl={bowl} row={row}/> }
    </div>
    // Each button's key is what it offers, which drops a press that began before that changed.
    <div class="tools" hidden={desk.is_in_pencil}>
      if @is_pending and additions(bowl) is some(changes) {
        <button
          class="small"
          key={bowl.rows.map(row => row.to_add())}
          on.click={desk.make(changes)}
        >
          "I’ve added these"
        </button>
      }
      <button class="small" key={@lead is none} on.click={desk.make([@way_back])}>
        if @lead is none { "Clear these boxes" } else { "Undo this rescue" }
      </button>
    </div>
  </div>
}

// Writes each row's final weight in its box, so that a second slip starts from what's really in the
// bowl. It's none if a weight is too large for its box.
fn additions(bowl: Bowl) -> List<Edit>? {
  var changes = List<Edit>()
  for row in bowl.rows {
    target = try Grams.of(row.target)
    if row.to_add() > 0 { changes.push(:top_up(cell_of(bowl, row), target)) }
  }

  changes
}

view Surplus(bowl: Bowl) {
  if bowl.target_total() < bowl.total {
    <p>"It makes " <Number of={:target_total(bowl.id)}/> ", which is still less than planned."</p>
  } else if desk.sheet.ledger.entries.get(:spare_loaves(bowl.id))?.amount.number is some(loaves) {
    <p>
      "That makes " <Number of={:surplus(bowl.id)}/> " of spare dough, "
      if loaves == 0 {
        "which is less than a loaf."
      } else {
        "enough for " <Number of={:spare_loaves(bowl.id)}/>
        if loaves == 1 { " more loaf." } else { " more loaves." }
      }
    </p>
    if bowl.target_total() > desk.book.mixer {
      <p class="trouble">"It’s now more than the mixer holds, so mix it in parts."</p>
    }
  } else {
    <p>
      "That makes " <Number of={:surplus(bowl.id)}/> " more than planned, which joins the spare."
    </p>
  }
}

// Whether there's enough of a levain, a soaker or the starter for what a top-up or a rescue asks.
view Stretch(bowl: Bowl, row: Row) {
  (kind, name) = (row.line.kind, row.line.name)
  verdict = verdict_on(row, bowl, desk.book, desk.sheet.bake) else return

  match verdict {
    :short_in_additions => <p class="trouble">
      <strong>"{name} won’t stretch: "</strong>
      "this bowl goes "
      <Number of={:short_in_additions(cell_of(bowl, row))}/>
      " short. {consolation(sort_of(desk.book, kind))}"
    </p>
    :others_short_of_need => <p class="trouble">
      <strong>"{name} won’t stretch: "</strong>
      "other bowls go " <Number of={:others_short(kind)}/> " short."
    </p>
    :will_stretch => <p class="fine">
      <strong>"{name} will stretch, "</strong> "with " <Number of={:left(kind)}/> " to spare."
    </p>
  }
}

// Warns every bowl that draws on a tub when more has been poured from it than it can give.
pub view Overdrawn(row: Row) {
  kind = row.line.kind

  // A made tub says so itself, and its bowls are planned around that.
  if not desk.overdrawn.has(kind) or desk.book.is_tub_made(kind) { return }
  <p class="note pending trouble overdrawn">
    <strong>"{row.line.name} is overdrawn, at " <Number of={:spare(kind)}/> ". "</strong>
    {overdraft_advice(sort_of(desk.book, kind))}
  </p>
}
