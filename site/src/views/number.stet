import page
import ../state/desk
import ../state/reading
import ../working/figures { Figure }

// A figure as it stands on the sheet. Touching it opens its working.
pub view Number(of: Figure) {
  var id = page.uuid()

  working = desk.sheet.ledger.entries.get(of) else return
  was = desk.inked?.entries.get(of)?.amount
  is_penciled = desk.is_in_pencil and was != working.amount

  <button
    type="button"
    id="figure-{@id}"
    class="figure plain"
    class.penciled={is_penciled}
    class.open={reading.trail.has(of)}
    class.source={reading.sources.has(of)}
    aria-label="{working.label()}, {working.amount.text()}"
    aria-controls="working"
    on.click={reading.open(of)}
    on.keydown.enter.prevent={reading.open_by_key(of, "figure-{@id}")}
  >
    if is_penciled and was is some(amount) { <del>"{amount.text()} "</del> }
    {working.amount.text()}
  </button>
}
