import fields
import extra/data_table { column }
import ../state/desk
import ../working/ledger { Ledger }
import ./number { Number }

data Sack { id: Text, name: Text, grams: Int }
Sack is fields.Fields

pub view Stores() {
  live rows = sacks(desk.sheet.ledger)
  live columns = [column("name", "Ingredient"), column("grams", "In all")]
  live table = data_table.table(@rows, sack => sack.id, @columns, default_sort: "-grams")

  <div class="stores">
    <data_table.Table table={@table} label="Stores" empty="Nothing is needed." cards={false}>
      view cell(sack, field) {
        if field == "name" { {sack.name} } else { <Number of={:stores(sack.id)}/> }
      }
    </data_table.Table>
    if @table.page_count > 1 {
      <data_table.Footer table={@table} label="Pages of stores"/>
    }
  </div>
}

fn sacks(ledger: Ledger) -> List<Sack> {
  var found = List<Sack>()
  for figure, working in ledger.entries {
    :stores(id) = figure else continue
    found.push(Sack { id, name: working.name, grams: working.amount.number })
  }

  found
}
