// What a plan buys.
import fields
import ../rules/fit { price_of }
import ../rules/ids { ModelId, PersonId }
import ../rules/plan { Plan }
import ../rules/records { Money, Source }
import ./spreadsheet
import ./words

pub data Order {
  model: Text,
  specs: Text,
  recipients: Text,
  quantity: Int,
  price: Money,
  total: Money,
}

pub Order is fields.Fields

// What's still to buy.
pub fn orders_of(plan: Plan) -> List<Order> {
  // With what's spent, the lines add up to the plan's cost, and so to no more than the budget.
  claim result.sum(order => order.total.units) + plan.progress.spent().units == plan.cost().units
  claim every order in result { order.total.units == order.price.units * order.quantity }

  var orders = List<Order>()
  ids = plan.fleet.models.keys()
  for at, id in ids {
    invariant orders.sum(order => order.total.units) == ids[..at].sum(done => spent_on(plan, done))

    model = plan.fleet.models[id]
    quantity = plan.to_buy.values().count(source => source == :new(id))
    if quantity == 0 { continue }
    buyers = plan.fleet.people.filter((person, _) => plan.to_buy.get(person) == some(:new(id)))
    orders.push(Order {
      model: model.name,
      specs: words.specs_line(model.specs),
      recipients: buyers.map((_, person) => person.name).join(", "),
      quantity,
      price: model.price,
      total: model.price * quantity,
    })
  }

  proof cost_by_model(plan)
  orders
}

spec fn spent_on(plan: Plan, id: ModelId) -> Int {
  price_of(plan.fleet, :new(id)).units * plan.to_buy.values().count(source => source == :new(id))
}

spec fn share_of(plan: Plan, id: ModelId, source: Source) -> Int {
  if source == :new(id) { price_of(plan.fleet, source).units } else { 0 }
}

// Adding up model by model gives the same as adding up person by person.
proof fn cost_by_model(plan: Plan) {
  spec ids = plan.fleet.models.keys()
  spec sources = plan.to_buy.values()
  claim ids.sum(id => spent_on(plan, id))
    == sources.sum(source => price_of(plan.fleet, source).units)

  prove every id in ids {
    spent_on(plan, id) == sources.sum(source => share_of(plan, id, source))
  } by {
    shares_of_model(plan, id, sources)
  }

  prove every source in sources {
    price_of(plan.fleet, source).units == ids.sum(id => share_of(plan, id, source))
  } by {
    shares_of_source(plan, ids, source)
  }

  sum_by_rows_or_columns(
    ids,
    sources,
    (id, source) => share_of(plan, id, source),
    id => spent_on(plan, id),
    source => price_of(plan.fleet, source).units,
  )
}

proof fn shares_of_model(plan: Plan, id: ModelId, sources: [Source]) {
  claim sources.sum(source => share_of(plan, id, source))
    == price_of(plan.fleet, :new(id)).units * sources.count(source => source == :new(id))
}

proof fn shares_of_source(plan: Plan, ids: [ModelId], source: Source) {
  require ids.all_distinct(id => id)
  claim ids.sum(id => share_of(plan, id, source))
    == if source is :new(model) and ids.has(model) { price_of(plan.fleet, source).units } else { 0 }
}

// What's bought, with a line for each price that was paid for a model.
pub fn receipts_of(plan: Plan) -> List<Order> {
  var batches = Map<(ModelId, Int), List<PersonId?>>()
  for laptop in plan.bought {
    batches.get_or_insert((laptop.model, laptop.price.units), []).push(laptop.person)
  }

  batches.map((batch, people) => {
    (model, price) = (plan.fleet.models[batch.0], Money.units(batch.1))
    var recipients: List<Text> =
      plan.fleet.people.filter((id, _) => people.has(id)).map((_, person) => person.name)
    spares = people.count(person => person is none)
    if spares > 0 { recipients.push("{spares} spare") }
    Order {
      model: model.name,
      specs: words.specs_line(model.specs),
      recipients: recipients.join(", "),
      quantity: people.size,
      price,
      total: price * people.size,
    }
  })
}

pub fn to_csv(plan: Plan) -> Text {
  currency = plan.fleet.policy.currency.code
  spreadsheet.write(
    ["Model", "Specs", "Quantity", "Price ({currency})", "Total ({currency})", "For"],
    orders_of(plan)
      .map(it => [it.model, it.specs, "{it.quantity}", "{it.price}", "{it.total}", it.recipients]),
  )
}
