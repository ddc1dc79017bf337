// Going forward: all that differs between the sheet in ink and the sheet in pencil.
import ../rules/amounts { Amount }
import ./figures { Figure }
import ./ledger { Ledger }

// A figure can also come or go, as when an order spills into another load.
pub type Shift = moved(Amount) | new | gone(was: Amount)

pub data Change { figure: Figure, place: Text, name: Text, shift: Shift }

pub fn Shift.text(self) -> Text {
  match self {
    :moved(amount) => if amount.number > 0 { "+{amount.text()}" } else { amount.text() }
    :new => "new"
    :gone(_) => "gone"
  }
}

pub fn changes_between(before: Ledger, after: Ledger) -> List<Change> {
  var changes = List<Change>()
  for figure, now in after.entries {
    shift: Shift = match before.entries.get(figure)?.amount {
      some(was) if was == now.amount => continue
      some(was) => :moved(Amount { ..was, number: now.amount.number - was.number })
      none => :new
    }

    changes.push(Change { figure, place: now.place, name: now.name, shift })
  }

  for figure, was in before.entries {
    if after.has(figure) { continue }
    changes.push(Change { figure, place: was.place, name: was.name, shift: :gone(was.amount) })
  }

  changes
}

pub data Group { key title: Text, is_headline: Bool, changes: List<Change> = [] }

// The headlines are what she typed, the day's totals, whatever is made and is now short or over,
// what the shop goes short, and the stores. Each other bowl comes after those.
pub fn grouped(changes: [Change]) -> List<Group> {
  var groups = Map<Text, Group>()
  for change in changes.sorted_by(it => Int(prominence(it.figure))) {
    title = if change.figure is :typed(_) { "You penciled" } else { change.place[..] }
    is_headline = prominence(change.figure) != :detail
    groups.get_or_insert(title, Group { title, is_headline }).changes.push(change)
  }

  groups.values()
}

type Prominence = cause | total | mismatch | stores | detail

table prominence(figure: Figure) -> Prominence {
  :typed(_)  => :cause
  :all_loaves or :all_dough or :all_loads or :all_levain or :all_soaker => :total
  :tub_short(_) or :loaves_over(_) or :shop_short => :mismatch
  :stores(_) => :stores
  else       => :detail
}
