// Two people can't swap laptops, since one would have to give theirs up first. To rule out every
// such loop, the planner puts people in an order, and lets laptops move only forward in it.
import ./market { Market }

const whole_share = 1_000_000

// An offer, as its taker sees it.
pub data Bid { lot: Size, value: Int }

// For each taker, the offers of lots that are in stock, are their own, or come from someone
// earlier.
pub fn forward_bids(market: Market, order: [Size]) -> List<List<Bid>> {
  rank = ranks_in(order)
  var bids = List.filled(market.takers.size, List<Bid>())
  for index, lot in market.lots {
    earliest = lot.holder.map(holder => rank[holder]) else 0
    for offer in lot.offers {
      if rank[offer.taker] < earliest { continue }
      bids[offer.taker].push(Bid { lot: index, value: offer.value })
    }
  }

  bids
}

// Each taker's position in the order.
pub fn ranks_in(order: [Size]) -> List<Int> {
  var rank = List.filled(order.size, 0)
  for position, taker in order { rank[taker] = position }

  rank
}

// An order that rules out only offers that are part of a loop. It's the reverse of the order in
// which a depth-first search leaves people, so a loop opens where the search enters it. The search
// starts from `first`, and then from whoever is cheapest to help.
pub fn passing_order(market: Market, first: [Size]) -> List<Size> {
  var is_seen = List.filled(market.takers.size, false), left = List<Size>()
  for root in first + cheapest_first(market) {
    if is_seen[root] { continue }
    var path: List<Size> = [root]
    while path.last() is some(taker) {
      is_seen[taker] = true
      own = market.takers[taker].own
      if own is some(lot)
          and market.lots[lot].offers.first_where(it => not is_seen[it.taker]) is some(next) {
        path.push(next.taker)
      } else {
        left.push(taker)
        path.pop()
      }
    }
  }

  left.reversed()
}

// Those who can be bought a laptop, by how small a share of the hand-me-downs they'd get if each
// were split among all who could use it. Where too few go round, someone needs a purchase anyway,
// so opening a loop there costs nothing more, even if theirs is the dearer model.
pub fn worst_supplied_first(market: Market) -> List<Size> {
  var shares = List.filled(market.takers.size, 0)
  for lot in market.lots {
    rivals = lot.offers.filter(offer => lot.holder != offer.taker)
    for offer in rivals { shares[offer.taker] += whole_share / rivals.size }
  }

  buyers = cheapest_first(market).filter(taker => market.takers[taker].purchase is not none)
  buyers.sorted_by(taker => shares[taker])
}

fn cheapest_first(market: Market) -> List<Size> {
  var prices = market.takers.map(taker => taker.purchase?.price else Int.max_value())
  for lot in market.lots {
    if lot.holder is not none { continue }
    for offer in lot.offers { prices[offer.taker] = 0 }
  }

  List<Size>.filled_by(prices.size, taker => taker).sorted_by(taker => prices[taker])
}
