// Looks for the moves that help the most people. Finding the very best is a knapsack problem and a
// longest-path problem at once, so this spends the budget in several ways and keeps the best.
import ../rules/fleet { Fleet }
import ../rules/plan { Moves }
import ./allocation { Allocation, allocate }
import ./chains { chains_of }
import ./market { Market }
import ./order { passing_order }

// Roughly how many offers the search may look at. A large fleet gets fewer fresh starts.
const effort = 3_000_000

pub fn best_moves(fleet: Fleet, market: Market, last_moves: Moves) -> Moves {
  var best = resume(fleet, market, last_moves)
  for opening in openings(market) {
    found = allocate(market, passing_order(market, opening), opening)
    if found.value() > best.value() { best = found }
  }

  loop {
    polished = resume(fleet, market, best.moves(market))
    if polished.value() <= best.value() { return best.moves(market) }
    best = polished
  }
}

// Starts from the purchases in `moves`, with an order in which their chains can form again and
// anyone else can join the end of one. So if those moves are still possible, this does as well.
fn resume(fleet: Fleet, market: Market, moves: Moves) -> Allocation {
  known = moves.filter((person, source) => fleet.people.has(person) and fleet.knows(source))
  var served = List<Size>(), buyers = List<Size>()
  for link in chains_of(fleet, known).flat_map(chain => chain.links) {
    taker = market.takers.find_where(it => it.id == link.person) else continue
    served.push(taker)
    if link.gets is :new(_) { buyers.push(taker) }
  }

  others = passing_order(market, served).filter(taker => not served.has(taker))
  allocate(market, served + others, buyers)
}

// The purchase with the best value for money can leave too little for a better one. So besides an
// empty opening, this tries buying first for one of each kind of person.
fn openings(market: Market) -> List<List<Size>> {
  var openings: List<List<Size>> = [[]], kinds = Set<(Int, Int)>()
  for index, taker in market.takers {
    purchase = taker.purchase else continue
    kind = (purchase.value, taker.own.map(lot => market.lots[lot].offers.size) else 0)
    if purchase.price <= market.budget and kinds.add(kind) { openings.push([index]) }
  }

  work_for_each =
    market.takers.size * (market.takers.size + market.lots.sum(lot => lot.offers.size))
  openings.truncate(1 + effort / max(1, work_for_each))
  openings
}
