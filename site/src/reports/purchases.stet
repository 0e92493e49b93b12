// What a plan buys.
import fields
import ../rules/plan { Plan }
import ../rules/records { Money }
import ./spreadsheet
import ./words

pub data Order {
  model: Text,
  specs: Text,
  recipients: Text,
  quantity: Int,
  price: Money,
  total: Money,
}

pub Order is fields.Fields

pub fn orders_of(plan: Plan) -> List<Order> {
  plan.fleet.models.filter_map((id, model) => {
    buyers = plan.fleet.people.filter((person, _) => plan.moves.get(person) == some(:new(id)))
    if buyers.is_empty() { return none }
    Order {
      model: model.name,
      specs: words.specs_line(model.specs),
      recipients: buyers.map((_, person) => person.name).join(", "),
      quantity: buyers.size,
      price: model.price,
      total: model.price * buyers.size,
    }
  })
}

pub fn to_csv(plan: Plan) -> Text {
  currency = plan.fleet.policy.currency.code
  spreadsheet.write(
    ["Model", "Specs", "Quantity", "Price ({currency})", "Total ({currency})", "For"],
    orders_of(plan)
      .map(it => [it.model, it.specs, "{it.quantity}", "{it.price}", "{it.total}", it.recipients]),
  )
}
