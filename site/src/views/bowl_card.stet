import ../rules/bowls { Bowl, Row }
import ../rules/fields { Cell, cell_of }
import ../state/desk
import ./entry { NumberBox }
import ./hydration { Hydration, Tucked }
import ./number { Number }
import ./rescue_note { Overdrawn, RescueNote }

// The ruled box from which one bowl is weighed up. `children` go beside its name.
pub view BowlCard(bowl: Bowl, children: view()) {
  place = desk.sheet.ledger.entries.get(:total(bowl.id))?.place else return
  has_additions = bowl.has_additions()

  <article class="ruled-box" id="bowl-{bowl.id.formula}-{bowl.id.load}" aria-label={place}>
    <header><h3>{place}</h3><p>children()</p></header>
    <table>
      <thead>
        <tr>
          <th scope="col">"Ingredient"</th>
          <th scope="col">"%"</th>
          <th scope="col">"Weigh"</th>
          <th scope="col">"Actual"</th>
          if has_additions { <th scope="col">"Add"</th> }
        </tr>
      </thead>
      <tbody>
        for row in bowl.rows key row.line.id {
          <tr class.over={row.is_overpoured() and row.to_add() == 0 and has_additions}>
            <Ingredient row={row} cell={cell_of(bowl, row)} place={place}/>
            if has_additions { <Addition row={row} cell={cell_of(bowl, row)}/> }
          </tr>
          <Tucked cell={cell_of(bowl, row)}/>
        }
      </tbody>
      <tfoot>
        <tr>
          <th scope="row">"Makes"</th>
          <td class="percent"><Number of={:total_percent(bowl.id.formula)}/></td>
          <td class="weight"><Number of={:total(bowl.id)}/></td>
          <td class="made" colspan={if has_additions { 2 } else { 1 }}>
            if bowl.made() > bowl.total { "in the end " <Number of={:made(bowl.id)}/> }
          </td>
        </tr>
      </tfoot>
    </table>
    <Hydration mix={:bowl(bowl.id)}/>
    for row in bowl.rows key row.line.id { <Overdrawn row={row}/> }
    if bowl.has_writing() { <RescueNote bowl={bowl}/> }
  </article>
}

view Ingredient(row: Row, cell: Cell, place: Str) {
  <th scope="row"><span class.homemade={row.line.kind.is_made()}>{row.line.name}</span></th>
  <td class="percent"><Number of={:typed(:percent(cell.line))}/></td>
  <td class="weight"><Number of={:weight(cell)}/></td>
  <td>
    <NumberBox field={:written(cell)} aria-label="{place}: {row.line.name}, actual"/>
  </td>
}

view Addition(row: Row, cell: Cell) {
  <td class="add">
    if row.to_add() > 0 {
      "+" <Number of={:to_add(cell)}/>
      <small>" to " <Number of={:target(cell)}/></small>
    }
  </td>
}
