import ../rules/bowls { Bowl, Row }
import ../rules/fields { Cell, cell_of }
import ../state/desk
import ./number { Number }

// The ruled box from which one bowl is weighed up. `children` go beside its name.
pub view BowlCard(bowl: Bowl, children: view()) {
  place = desk.sheet.ledger.entries.get(:total(bowl.id))?.place else return

  <article id="bowl-{bowl.id.formula}-{bowl.id.load}" aria-label={place}>
    <header><h3>{place}</h3><p>children()</p></header>
    <table>
      <thead>
        <tr>
          <th scope="col">"Ingredient"</th>
          <th scope="col">"%"</th>
          <th scope="col">"Weigh"</th>
        </tr>
      </thead>
      <tbody>
        for row in bowl.rows key row.line.id { <Ingredient row={row} cell={cell_of(bowl, row)}/> }
      </tbody>
      <tfoot>
        <tr>
          <th scope="row">"Makes"</th>
          <td class="percent"><Number of={:total_percent(bowl.id.formula)}/></td>
          <td class="weight"><Number of={:total(bowl.id)}/></td>
        </tr>
      </tfoot>
    </table>
  </article>
}

view Ingredient(row: Row, cell: Cell) {
  <tr>
    <th scope="row" class.made={row.line.kind.is_made()}>{row.line.name}</th>
    <td class="percent"><Number of={:typed(:percent(cell.line))}/></td>
    <td class="weight"><Number of={:weight(cell)}/></td>
  </tr>
}
