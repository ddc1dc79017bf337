import ../rules/fields { Cell }
import ../state/desk
import ../working/figures { Mix, Traced }
import ./number { Number }

// The flour and water that come into a bowl inside one of its ingredients.
pub view Tucked(cell: Cell, columns: Int = 4) {
  inside = Traced.all.filter(traced => desk.sheet.ledger.has(:tucked(cell, traced)))

  if inside.is_empty() { return }

  <tr class="tucked">
    <td colspan={columns}>
      "holds "
      for at, traced in inside key at {
        if at > 0 { " and " }
        <Number of={:tucked(cell, traced)}/> " {traced.name}"
      }
    </td>
  </tr>
}

pub view Hydration(mix: Mix) {
  if not desk.sheet.ledger.has(:true_hydration(mix)) { return }

  longest =
    max(desk.sheet.ledger.number(:held(mix, :flour)), desk.sheet.ledger.number(:held(mix, :water)))

  <div class="hydration">
    <div class="bars">
      for traced in Traced.all {
        poured = desk.sheet.ledger.number(:poured(mix, traced))
        tucked = desk.sheet.ledger.number(:held(mix, traced)) - poured
        <span>{traced.name}</span>
        <span class="bar bar-{traced.name}" aria-hidden="true">
          <span style.width="{poured * 100 / longest}%"></span>
          <span class="hatched" style.width="{tucked * 100 / longest}%"></span>
        </span>
        <span class="held"><Number of={:held(mix, traced)}/></span>
      }
    </div>
    <p><span class="caption">"Poured "</span><Number of={:poured_hydration(mix)}/></p>
    <p class="true">
      <span class="caption">"True hydration "</span><Number of={:true_hydration(mix)}/>
    </p>
  </div>
}
