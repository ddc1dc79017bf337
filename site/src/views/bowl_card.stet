import ../rules/book { Kind }
import ../rules/bowls { Bowl, Row }
import ../rules/fields { Cell, cell_of }
import ../rules/marks { scooped_from }
import ../state/desk
import ./anchors { anchor_of }
import ./entry { NumberBox }
import ./hydration { Hydration, Tucked }
import ./marking { MarkButton, Stamp }
import ./number { Number }
import ./rescue_note { Overdrawn, RescueNote }
import ./shortage_note { BowlShortage, TubShortage }

// The ruled box from which one bowl is weighed up. `children` go beside its name.
pub view BowlCard(bowl: Bowl, children: view(), ...article) {
  place = desk.sheet.ledger.entries.get(:total(bowl.id))?.place else return
  is_made = desk.book.is_marked(bowl.id)

  <article class="ruled-box" class.done={is_made} id={anchor_of(bowl.id)} aria-label={place} ...>
    <header>
      <h3>{place}</h3> if is_made { <Stamp>"Made"</Stamp> } <p>children()</p>
    </header>
    if is_made { <Contents bowl={bowl}/> } else { <Weights bowl={bowl} place={place}/> }
    <Hydration mix={:bowl(bowl.id)}/>
    if is_made {
      <TubShortage kind={scooped_from(bowl.id.formula)}/>
    } else {
      <BowlShortage bowl={bowl}/>
      for row in bowl.rows key row.line.id { <Overdrawn row={row}/> }
    }
    if bowl.has_writing() { <RescueNote bowl={bowl}/> }
    <MarkButton bowl={bowl} place={place}/>
  </article>
}

// A made bowl has nothing to weigh, so it has no percentages and no boxes.
view Contents(bowl: Bowl) {
  <table>
    <thead>
      <tr><th scope="col">"Ingredient"</th><th scope="col">"Holds"</th></tr>
    </thead>
    <tbody>
      for row in bowl.rows key row.line.id {
        <tr>
          <th scope="row">
            <span class.homemade={row.line.kind.is_from_tub()}>{row.line.name}</span>
          </th>
          <td class="weight"><Number of={:weight(cell_of(bowl, row))}/></td>
        </tr>
        <Tucked cell={cell_of(bowl, row)} columns={2}/>
      }
    </tbody>
    <tfoot>
      <tr><th scope="row">"In all"</th><td class="weight"><Number of={:total(bowl.id)}/></td></tr>
    </tfoot>
  </table>
}

view Weights(bowl: Bowl, place: Str) {
  has_additions = bowl.has_additions()

  <table>
    <thead>
      <tr>
        <th scope="col">"Ingredient"</th>
        <th scope="col">"%"</th>
        <th scope="col">"Weigh"</th>
        <th scope="col">"Actual"</th>
        if has_additions { <th scope="col">"Add"</th> }
      </tr>
    </thead>
    <tbody>
      for row in bowl.rows key row.line.id {
        <tr class.over={row.is_overpoured() and row.to_add() == 0 and has_additions}>
          <Ingredient row={row} cell={cell_of(bowl, row)} place={place}/>
          if has_additions { <Addition row={row} cell={cell_of(bowl, row)}/> }
        </tr>
        <Tucked cell={cell_of(bowl, row)}/>
      }
    </tbody>
    <tfoot>
      <tr>
        <th scope="row">"Makes"</th>
        <td class="percent"><Number of={:total_percent(bowl.id.formula)}/></td>
        <td class="weight"><Number of={:total(bowl.id)}/></td>
        <td class="made" colspan={if has_additions { 2 } else { 1 }}>
          if bowl.target_total() != bowl.total {
            "in the end " <Number of={:target_total(bowl.id)}/>
          }
        </td>
      </tr>
    </tfoot>
  </table>
}

// What goes beside a made tub's name.
pub view Remainder(kind: Kind) {
  <Number of={:remainder(kind)}/> " left, " <Number of={:left(kind)}/> " spare"
}

view Ingredient(row: Row, cell: Cell, place: Str) {
  <th scope="row"><span class.homemade={row.line.kind.is_from_tub()}>{row.line.name}</span></th>
  <td class="percent"><Number of={:typed(:percent(cell.line))}/></td>
  <td class="weight"><Number of={:weight(cell)}/></td>
  <td>
    <NumberBox field={:written(cell)} aria-label="{place}: {row.line.name}, actual"/>
  </td>
}

view Addition(row: Row, cell: Cell) {
  <td class="add">
    if row.to_add() > 0 {
      "+" <Number of={:to_add(cell)}/>
      <small>" to " <Number of={:target(cell)}/></small>
    }
  </td>
}
