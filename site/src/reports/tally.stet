// Where all the laptops are once a plan has been carried out.
import ../rules/plan { Plan }

pub data Tally { bought: Int, with_people: Int, in_stock: Int, retired: Int }

pub fn tally_of(plan: Plan) -> Tally {
  // No laptop is lost, or counted twice.
  claim result.with_people + result.in_stock + result.retired
    == plan.fleet.laptops.size + result.bought
  claim result.in_stock == plan.fleet.laptops.keys().count(id => plan.fate(id) == :in_stock)
  claim result.retired == plan.fleet.laptops.keys().count(id => plan.fate(id) == :retired)

  fates = plan.fleet.laptops.keys().map(id => plan.fate(id))
  bought = plan.moves.count((_, source) => source is :new(_))
  Tally {
    bought,
    with_people: bought + fates.count(fate => fate is :owned(_)),
    in_stock: fates.count(fate => fate == :in_stock),
    retired: fates.count(fate => fate == :retired),
  }
}
