import ../state/desk
import ../state/reading
import ../working/figures { Figure }

// A figure as it stands on the sheet. Touching it opens its working.
pub view Number(of: Figure) {
  working = desk.sheet.ledger.entries.get(of) else return

  <button
    type="button"
    class="figure plain"
    class.open={reading.trail.has(of)}
    class.source={reading.sources.has(of)}
    aria-label="{working.label()}, {working.amount.text()}"
    aria-controls="working"
    on.click={reading.open(of)}
  >
    {working.amount.text()}
  </button>
}
