// Spends a budget, one purchase at a time.
//
// Buying someone a laptop frees the one that they have. That can go to a second person, which frees
// another, and so on. This is a ripple. It may also undo earlier choices, by moving someone from
// one hand-me-down to another. Each step works out the best ripple from every laptop, and then
// makes the purchase that does the most good for its price.
import ../rules/plan { Moves }
import ./market { Market, Offer }
import ./order { Bid, forward_bids, ranks_in }

// What a taker would end up with: a lot, a purchase for which `paid` was paid, or neither.
data Holding { lot: Size? = none, paid: Int? = none, value: Int = 0 }

pub type Allocation {
  pub readonly order: List<Size>,
  bids: List<List<Bid>>,
  holdings: List<Holding>,
}

// What comes of freeing a lot. `first` is who takes it, or none if it's best left in stock.
// `refund` is the price of the purchase that the ripple's last person no longer needs.
data Ripple { first: Offer? = none, gain: Int = 0, refund: Int? = none }

// A ripple can end by helping one more person, or by saving a purchase. Either may be the better
// use of the money, so both are tried.
type Aim = help | save

type Start = buy_for(Size) | release(Size)
data Step { start: Start, aim: Aim, gain: Int, cost: Int }

// Buys for those in `opening` first, as far as the money goes. Laptops only move forward in
// `order`.
pub fn allocate(market: Market, take order: List<Size>, opening: [Size]) -> Allocation {
  holdings = market.takers.map(taker => Holding { lot: taker.own })
  var allocation = Allocation { bids: forward_bids(market, order), order, holdings }
  for taker in opening {
    purchase = market.takers[taker].purchase else continue
    if allocation.spent() + purchase.price > market.budget { continue }
    allocation.apply(market, :buy_for(taker), allocation.ripples(market, :help))
  }

  loop {
    ripples = Aim.all.map(aim => allocation.ripples(market, aim))
    money_left = market.budget - allocation.spent()
    var steps = Aim.all.flat_map(aim => allocation.steps(market, aim, ripples[Int(aim)]))
    steps.retain(step => step.gain > 0 and step.cost <= money_left)
    best = steps.max_by(step => step.gain / max(step.cost, 1)) else return allocation
    allocation.apply(market, best.start, ripples[Int(best.aim)])
  }
}

pub fn Allocation.value(self) -> Int { @holdings.sum(holding => holding.value) }

fn Allocation.spent(self) -> Int { @holdings.sum(holding => holding.paid else 0) }

// The best ripple from each lot, by Bellman and Ford's method for longest paths. It ends because
// nothing is gained by passing lots round in a circle, which following only best ripples keeps
// true.
fn Allocation.ripples(self, market: Market, aim: Aim) -> List<Ripple> {
  var best = List.filled(market.lots.size, Ripple {})

  // What would follow if each taker were given something, as it was when their bids were last read.
  var last_read = List<Ripple?>.filled(@holdings.size, none)
  var has_changed = true
  while has_changed {
    has_changed = false
    for taker in reverse @order {
      holding = @holdings[taker]
      if aim == :help and holding.paid is not none { continue }
      onward = holding.lot.map(lot => best[lot]) else Ripple { refund: holding.paid }
      if last_read[taker] == onward { continue }
      (last_read[taker], has_changed) = (onward, true)
      for bid in @bids[taker] {
        gain = bid.value - holding.value + onward.gain
        if best[bid.lot].is_beaten_by(gain, onward.refund) {
          best[bid.lot] = Ripple {
            first: Offer { taker, value: bid.value },
            gain,
            refund: onward.refund,
          }
        }
      }
    }
  }

  best
}

// A ripple only has a refund when the aim is to save, and then it beats any that has none.
fn Ripple.is_beaten_by(self, gain: Int, refund: Int?) -> Bool {
  if (refund is none) == (@refund is none) { gain > @gain } else { @refund is none }
}

fn Allocation.steps(self, market: Market, aim: Aim, ripples: [Ripple]) -> List<Step> {
  var steps = List<Step>(), is_free = List.filled(market.lots.size, true)
  for taker, holding in @holdings {
    if holding.lot is some(lot) { is_free[lot] = false }
    if holding.paid is none and market.takers[taker].purchase is some(purchase) {
      ripple = holding.lot.map(lot => ripples[lot]) else Ripple {}
      gain = purchase.value - holding.value + ripple.gain
      steps.push(Step {
        start: :buy_for(taker),
        aim,
        gain,
        cost: purchase.price - (ripple.refund else 0),
      })
    }
  }

  for lot, ripple in ripples {
    if not is_free[lot] { continue }
    steps.push(Step { start: :release(lot), aim, gain: ripple.gain, cost: -(ripple.refund else 0) })
  }

  steps
}

fn Allocation.apply(edit self, market: Market, start: Start, ripples: [Ripple]) {
  var freed: Size? = match start {
    :release(lot) => lot
    :buy_for(taker) => {
      purchase = market.takers[taker].purchase else panic("a step only buys what's on offer")
      replace(edit @holdings[taker], Holding { paid: purchase.price, value: purchase.value }).lot
    }
  }

  while freed is some(lot) and ripples[lot].first is some(offer) {
    freed = replace(edit @holdings[offer.taker], Holding { lot, value: offer.value }).lot
  }
}

// Those whose laptop would do some good if it could go to someone earlier in the order, with the
// most promising first.
pub fn Allocation.held_back(self, market: Market) -> List<Size> {
  rank = ranks_in(@order)
  var gains = List.filled(@order.size, 0)
  for ripples in Aim.all.map(aim => @ripples(market, aim)) {
    for lot in market.lots {
      holder = lot.holder else continue
      for offer in lot.offers {
        if rank[offer.taker] >= rank[holder] { continue }
        holding = @holdings[offer.taker]
        onward = holding.lot.map(freed => ripples[freed].gain) else 0
        gains[holder] = max(gains[holder], offer.value - holding.value + onward)
      }
    }
  }

  @order.filter(taker => gains[taker] > 0).sorted_by(taker => -gains[taker])
}

pub fn Allocation.moves(self, market: Market) -> Moves {
  var moves = market.handed
  for index, taker in market.takers {
    holding = @holdings[index]
    if holding.paid is not none and taker.purchase is some(purchase) {
      moves[taker.id] = :new(purchase.model)
    } else if holding.lot is some(lot) and taker.own != lot {
      moves[taker.id] = market.lots[lot].source
    }
  }

  moves
}
