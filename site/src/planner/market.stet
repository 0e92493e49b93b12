// Turns a fleet into plain numbers: who could be given which laptop, and what that would be worth.
import ../rules/fit
import ../rules/fleet { Fleet }
import ../rules/ids { ModelId, PersonId }
import ../rules/plan { Moves, recipient_of }
import ../rules/progress { Progress }
import ../rules/records { Source, Standing }
import ../rules/specs { Hardware, Needs }

// Values are in cents, so that a price can be taken off them. Each of the first three is far more
// than the next, so promises come first, then urgent people, then everyone else, and then thrift.
const promise_value = 100_000_000_000_000
const urgent_value = 100_000_000_000
const help_value = 100_000_000

// Someone whose laptop is fine isn't disturbed just to save less than this.
const disturbance_cost = 10_000

// This settles ties in favor of the last plan, so that a small change doesn't reshuffle everyone.
const familiar_value = 25

// Someone who may be given a laptop. `own` is a position among the market's lots.
pub data Taker { id: PersonId, own: Size?, purchase: Purchase? }

// The cheapest model that would do for a taker.
pub data Purchase { model: ModelId, price: Int, value: Int }

// A laptop that may be passed on, or one that's already bought. `holder` and `taker` are positions
// among the market's takers.
pub data Lot { source: Source, holder: Size?, offers: List<Offer> = [] }
pub data Offer { taker: Size, value: Int }

// `budget` is what's left to spend. Whoever has been `handed` a laptop is out of the market, and so
// is that laptop, and their old one is as good as stock.
pub data Market { takers: List<Taker>, lots: List<Lot>, budget: Int, handed: Moves }

pub fn Market.new(fleet: Fleet, last_moves: Moves, progress: Progress = Progress {}) -> Market {
  handed = progress.handed
  people =
    fleet.people.keys().filter(id => fleet.people[id].standing != :excluded and not handed.has(id))
  wishes = people.map(id => Wish(fleet, id, last_moves.get(id)))
  var lots = List<Lot>()
  for id, laptop in fleet.laptops {
    if not fit.can_be_reused(fleet, laptop) or recipient_of(handed, id) is not none { continue }
    var holder: Size? = none
    if laptop.holder is some(person) and not handed.has(person) {
      holder = people.find(person) else continue
    }

    lots.push(lot_of(fleet, :used(id), holder, wishes))
  }

  for laptop in progress.bought {
    if laptop.person is some(person) and handed.has(person) { continue }
    lots.push(lot_of(fleet, :new(laptop.model), none, wishes))
  }

  takers = wishes.map(wish => Taker {
    id: wish.person,
    own: lots.find_where(lot => lot.holder is some(holder) and people[holder] == wish.person),
    purchase: wish.cheapest_purchase(fleet),
  })

  Market { takers, lots, budget: (fleet.policy.budget - progress.spent()).units, handed }
}

fn lot_of(fleet: Fleet, source: Source, holder: Size?, wishes: [Wish]) -> Lot {
  hardware = fit.hardware_of(fleet, source)
  promised_to: PersonId? = if source is :used(id) { fit.promised_to(fleet, id) } else { none }
  var offers = List<Offer>()
  for taker, wish in wishes {
    if holder == taker {
      // Its holder can always go back to keeping it.
      offers.push(Offer { taker, value: 0 })
    } else if promised_to is none or promised_to == wish.person {
      offers.push(Offer { taker, value: wish.value_of(source, hardware) else continue })
    }
  }

  Lot { source, holder, offers }
}

// The same market if nobody's old laptop were passed on. Those in stock can still be used.
pub fn Market.without_hand_me_downs(self) -> Market {
  var market = copy self
  for edit lot in market.lots {
    if lot.holder is some(holder) { lot.offers.retain(offer => offer.taker == holder) }
  }

  market
}

// The same model would be bought for both, and the same people could use either one's laptop.
pub fn Market.are_alike(self, one: Size, other: Size) -> Bool {
  @takers[one].purchase?.model == @takers[other].purchase?.model
    and @heirs_of(one) == @heirs_of(other)
}

fn Market.heirs_of(self, holder: Size) -> List<Size> {
  own = @takers[holder].own else return []
  @lots[own].offers.map(offer => offer.taker).filter(taker => taker != holder)
}

// What one person would accept. If their laptop is fine, then `to_beat` describes it.
type Wish {
  person: PersonId,
  needs: Needs,
  standing: Standing,
  to_beat: Hardware?,
  benefit: Int,
  last_given: Source?,
}

fn Wish.new(fleet: Fleet, id: PersonId, last_given: Source?) -> Wish {
  person = fleet.people[id]
  var benefit = if person.standing.is_promise() { promise_value } else { 0 }
  var to_beat: Hardware? = none
  if fit.is_in_need(fleet, id) {
    benefit += help_value + (if person.is_urgent { urgent_value } else { 0 })
  } else {
    benefit -= disturbance_cost
    to_beat = fleet.laptop_of(id).map(own => fit.hardware_of(fleet, :used(own)))
  }

  Wish {
    person: id,
    needs: fit.needs_of(fleet, id),
    standing: person.standing,
    to_beat,
    benefit,
    last_given,
  }
}

fn Wish.accepts(self, source: Source, hardware: Hardware) -> Bool {
  if not hardware.meets(@needs) { return false }
  if @standing is :promised(promised) { return source == promised }
  hardware.improves_on(@to_beat else return true)
}

fn Wish.value_of(self, source: Source, hardware: Hardware) -> Int? {
  if not @accepts(source, hardware) { return none }
  @benefit - misfit(hardware, @needs) + (if @last_given == source { familiar_value } else { 0 })
}

// A few cents, which favor a younger laptop, and one that isn't far more than the job needs.
fn misfit(hardware: Hardware, needs: Needs) -> Int {
  2 * min(hardware.age, 10) + hardware.specs.processor.rank - needs.processor.rank
}

fn Wish.cheapest_purchase(self, fleet: Fleet) -> Purchase? {
  purchases = fleet.models.filter_map((id, model) => {
    value = try @value_of(:new(id), Hardware { specs: model.specs })
    Purchase { model: id, price: model.price.units, value: value - model.price.units }
  })

  purchases.min_by(purchase => (purchase.price, -purchase.value))
}

// The model that would be bought for someone, if there were money for it.
pub fn cheapest_model_for(fleet: Fleet, person: PersonId) -> ModelId? {
  Wish(fleet, person, none).cheapest_purchase(fleet)?.model
}
