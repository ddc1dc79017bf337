import ../state/desk
import ../working/figures { Figure }

// A figure as it stands on the sheet.
pub view Number(of: Figure) {
  working = desk.sheet.ledger.entries.get(of) else return

  <span class="figure">{working.amount.text()}</span>
}
