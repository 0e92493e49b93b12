// Where all the laptops are once a plan has been carried out.
import ../rules/plan { Plan }

// `spare` counts the bought laptops that nobody gets.
pub data Tally {
  bought: Int,
  to_buy: Int,
  with_people: Int,
  in_stock: Int,
  retired: Int,
  spare: Int,
}

pub fn tally_of(plan: Plan) -> Tally {
  // No laptop is lost, or counted twice.
  claim result.with_people + result.in_stock + result.retired + result.spare
    == plan.fleet.laptops.size + plan.progress.bought.size + plan.to_buy.size
  claim result.bought == plan.progress.bought.size and result.to_buy == plan.to_buy.size
  claim result.in_stock == plan.fleet.laptops.keys().count(id => plan.fate(id) == :in_stock)
  claim result.retired == plan.fleet.laptops.keys().count(id => plan.fate(id) == :retired)

  fates = plan.fleet.laptops.keys().map(id => plan.fate(id))
  spare = plan.bought.count(laptop => laptop.person is none)
  Tally {
    bought: plan.bought.size,
    to_buy: plan.to_buy.size,
    with_people: plan.bought.size
      - spare
      + plan.to_buy.size
      + fates.count(fate => fate is :owned(_)),
    in_stock: fates.count(fate => fate == :in_stock),
    retired: fates.count(fate => fate == :retired),
    spare,
  }
}
