import browser
import icons { Icon }
import extra/data_table { column }
import ../reports/purchases { Order }
import ../reports/words
import ../rules/fleet { Fleet }
import ../rules/plan { Plan, cost_of }
import ../rules/recording
import ../state/planning
import ../state/saving
import ./export_buttons { ExportButtons }

pub view PurchaseList(plan: Plan) {
  live orders = purchases.orders_of(plan)
  live has_bought = not plan.bought.is_empty()
  live left = plan.fleet.policy.budget - plan.progress.spent()

  <section class="stack">
    <header class="heading">
      <h1>"Purchase list"</h1>
      <button
        disabled={@orders.is_empty() or planning.is_outdated}
        on.click={saving.record_progress(recording.mark_as_bought)}
      >
        <Icon name={icons.check}/>"Mark as bought"
      </button>
      <ExportButtons
        can_download={not @orders.is_empty()}
        can_print={not @orders.is_empty() or @has_bought}
        on.download={Files.download(File([purchases.to_csv(plan)], "purchase-list.csv"))}
      />
    </header>
    <div class="card to-buy">
      if @orders.is_empty() {
        if @has_bought { "There's nothing left to buy." } else { "This plan buys nothing." }
      } else {
        if @has_bought { <h2>"Still to buy"</h2> }
        <Orders fleet={plan.fleet} orders={@orders} label="Purchase list"/>
        <p class="grand-total">
          "{plan.to_buy.size.with_noun("laptop", "laptops")} for "
          <b>{words.money(plan.fleet, cost_of(plan.fleet, plan.to_buy))}</b>
          ", out of {words.money(plan.fleet, @left)}"
          if @has_bought { " left" }
        </p>
      }
    </div>
    if @has_bought { <Receipts plan={plan}/> }
  </section>
}

view Receipts(plan: Plan) {
  <div class="card bought">
    <h2>"Bought"</h2>
    <Orders fleet={plan.fleet} orders={purchases.receipts_of(plan)} label="Bought"/>
    <p class="grand-total">
      "{plan.bought.size.with_noun("laptop", "laptops")} bought, with "
      <b>{words.money(plan.fleet, plan.progress.spent())}</b>
      " spent out of {words.money(plan.fleet, plan.fleet.policy.budget)}"
    </p>
  </div>
}

view Orders(fleet: Fleet, orders: List<Order>, label: Str) {
  // There's only one page, since another wouldn't be printed. A table with no pages won't do, as it
  // draws only the rows that are in view.
  var query = data_table.Query { page_size: 1_000_000 }
  live columns = [
    column("model", "Model"),
    column("recipients", "For", sortable: false, cell_class: "wrap"),
    column("quantity", "Quantity"),
    column("price", "Price"),
    column("total", "Total"),
  ]
  live table = data_table.table(
    orders,
    order => "{order.model} at {order.price}",
    @columns,
    query: @query,
    default_sort: "-total",
    on.query: @query = value,
  )

  <data_table.Table table={@table} label={label}>
    view cell(order, field) {
      match field {
        "model" => <div class="two-lines"><b>{order.model}</b><small>{order.specs}</small></div>
        "price" => "{words.money(fleet, order.price)}"
        "total" => "{words.money(fleet, order.total)}"
        else => "{@table.cell_text(order, field)}"
      }
    }
  </data_table.Table>
}
