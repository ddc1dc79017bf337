// A trail is a run of figures in which each is a source of the one before it.
import ./figures { Figure }
import ./ledger { Ledger }

// The figures that are worked out directly from this one.
pub fn uses_of(ledger: Ledger, figure: Figure) -> List<Figure> {
  var uses = List<Figure>()
  for other, working in ledger.entries {
    if working.sources().has(figure) { uses.push(other) }
  }

  uses
}

// Follows one line of each working down to something that she typed.
pub fn trail_from(ledger: Ledger, figure: Figure) -> List<Figure> {
  source = leading_source(ledger, figure) else return [figure]
  [figure] + trail_from(ledger, source)
}

// A zero can only explain another zero, so an empty order or an unused tub is passed over.
fn leading_source(ledger: Ledger, figure: Figure) -> Figure? {
  sources = ledger.sources(figure)
  first = try sources.first()
  if ledger.number(figure) == 0 { return first }
  sources.first_where(source => ledger.number(source) != 0) else first
}

// As much of a trail as is still true, since an edit can take a load or a rescue away.
pub fn still_standing(ledger: Ledger, trail: [Figure]) -> List<Figure> {
  var standing = List<Figure>()
  for figure in trail {
    if not ledger.has(figure) { break }
    if standing.last() is some(above) and not ledger.sources(above).has(figure) { break }
    standing.push(figure)
  }

  standing
}
