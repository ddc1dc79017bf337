import fields
import extra/data_table { column }
import ../state/desk
import ../working/ledger { Ledger }
import ../working/stores { still_to_weigh }
import ./number { Number }

data Sack { id: Text, name: Text, grams: Int, to_weigh: Int }
Sack is fields.Fields

pub view Stores() {
  var sort = ""
  live rows = sacks(desk.sheet.ledger)
  live columns = [
    column("name", "Ingredient"), column("grams", "In all"), column("to_weigh", "Still to weigh"),
  ]
  live table = data_table.table(
    @rows,
    sack => sack.id,
    @columns,
    query: data_table.Query { sort: @sort, page_size: max(1, @rows.size) },
    default_sort: "-grams",
    on.query: @sort = value.sort,
  )

  <data_table.Table table={@table} label="Stores" empty="Nothing is needed." cards={false}>
    view cell(sack, field) {
      match field {
        "name" => "{sack.name}"
        "grams" => <Number of={:stores(sack.id)}/>
        else => <Number of={still_to_weigh(desk.sheet.ledger, sack.id)}/>
      }
    }
  </data_table.Table>
}

fn sacks(ledger: Ledger) -> List<Sack> {
  var found = List<Sack>()
  for figure, working in ledger.entries {
    :stores(id) = figure else continue
    to_weigh = ledger.number(still_to_weigh(ledger, id))
    found.push(Sack { id, name: working.name, grams: working.amount.number, to_weigh })
  }

  found
}
