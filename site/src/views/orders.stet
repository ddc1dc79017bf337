import fields
import extra/data_table { column }
import ../rules/book { Id, Shape }
import ../state/desk
import ./entry { Entry }
import ./loaf { Loaf }
import ./number { Number }
import ./what_if { try_ten_more }

data Order { id: Id, name: Text, shape: Shape }
Order is fields.Fields

pub view Orders() {
  live orders = desk.book.breads.map(it => Order { id: it.id, name: it.name, shape: it.shape })
  live columns = [
    column("name", "Bread", sortable: false),
    figure_column("ordered", "Loaves"),
    figure_column("more", "What if"),
    figure_column("baked", "Baked"),
    figure_column("loss", "Oven loss"),
    figure_column("piece", "Dough each"),
    figure_column("loads", "Loads"),
    figure_column("dough", "To mix"),
  ]
  live table = data_table.table(@orders, order => "{order.id}", @columns, query: data_table.Query {
    page_size: max(1, @orders.size),
  })

  <data_table.Table
    table={@table}
    label="Orders"
    empty="There are no breads yet. Add one under Formulas."
    cards={false}
    class="pin-first orders"
  >
    view cell(order, field) {
      match field {
        "name" => <span class="bread"><Loaf shape={order.shape}/>{order.name}</span>
        "ordered" => <Entry field={:ordered(order.id)}/>
        "more" => <button
          class="small pencil"
          aria-label="Try ten more of {order.name}"
          on.click={try_ten_more(order.id)}
        >
          "+10"
        </button>
        "baked" => <Entry field={:baked(order.id)}/>
        "loss" => <Entry field={:loss(order.id)}/>
        "piece" => <Number of={:piece(order.id)}/>
        "loads" => <Number of={:loads(order.id)}/>
        else => <Number of={:dough(order.id)}/>
      }
    }
  </data_table.Table>
}

fn figure_column(field: Str, label: Str) -> data_table.Column {
  column(field, label, numeric: true, has_data: false)
}
