import fields
import extra/data_table { column }
import ../state/desk
import ../working/ledger { Ledger }
import ./number { Number }

data Sack { id: Text, name: Text, grams: Int }
Sack is fields.Fields

pub view Stores() {
  var sort = ""
  live rows = sacks(desk.sheet.ledger)
  live columns = [column("name", "Ingredient"), column("grams", "In all")]
  live table = data_table.table(
    @rows,
    sack => sack.id,
    @columns,
    query: data_table.Query { sort: @sort, page_size: max(1, @rows.size) },
    default_sort: "-grams",
    on.query: @sort = value.sort,
  )

  <div class="stores">
    <data_table.Table table={@table} label="Stores" empty="Nothing is needed." cards={false}>
      view cell(sack, field) {
        if field == "name" { {sack.name} } else { <Number of={:stores(sack.id)}/> }
      }
    </data_table.Table>
  </div>
}

fn sacks(ledger: Ledger) -> List<Sack> {
  var found = List<Sack>()
  for figure, working in ledger.entries {
    :stores(id) = figure else continue
    found.push(Sack { id, name: working.name, grams: working.amount.number })
  }

  found
}
