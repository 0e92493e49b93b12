import browser
import extra/data_table { column }
import ../reports/purchases
import ../reports/words
import ../rules/plan { Plan }
import ./export_buttons { ExportButtons }

pub view PurchaseList(plan: Plan) {
  // There's only one page, since another wouldn't be printed. A table with no pages won't do, as it
  // draws only the rows that are in view.
  var query = data_table.Query { page_size: 1_000_000 }
  live orders = purchases.orders_of(plan)
  live columns = [
    column("model", "Model"),
    column("recipients", "For", sortable: false, cell_class: "wrap"),
    column("quantity", "Quantity"),
    column("price", "Price"),
    column("total", "Total"),
  ]
  live table = data_table.table(
    @orders,
    order => order.model,
    @columns,
    query: @query,
    default_sort: "-total",
    on.query: @query = value,
  )

  <section class="stack">
    <header class="heading">
      <h1>"Purchase list"</h1>
      <ExportButtons
        is_empty={@orders.is_empty()}
        on.download={Files.download(File([purchases.to_csv(plan)], "purchase-list.csv"))}
      />
    </header>
    <div class="card">
      <data_table.Table table={@table} label="Purchase list" empty="This plan buys nothing.">
        view cell(order, field) {
          match field {
            "model" => <div class="two-lines"><b>{order.model}</b><small>{order.specs}</small></div>
            "price" => "{words.money(plan.fleet, order.price)}"
            "total" => "{words.money(plan.fleet, order.total)}"
            else => "{@table.cell_text(order, field)}"
          }
        }
      </data_table.Table>
      <p class="grand-total">
        "{@orders.sum(order => order.quantity).with_noun("laptop", "laptops")} for "
        <b>{words.money(plan.fleet, plan.cost())}</b>
        ", out of {words.money(plan.fleet, plan.fleet.policy.budget)}"
      </p>
    </div>
  </section>
}
