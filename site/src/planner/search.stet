// Looks for the moves that help the most people. Finding the very best is a knapsack problem and a
// longest-path problem at once, so this spends the budget in several ways and keeps the best.
import ../rules/fleet { Fleet }
import ../rules/plan { Moves }
import ./allocation { Allocation, allocate }
import ./chains { chains_of }
import ./market { Market }
import ./order { passing_order, worst_supplied_first }

// Roughly how many offers the search may look at. A large fleet gets fewer fresh starts.
const effort = 3_000_000

pub fn best_moves(fleet: Fleet, market: Market, last_moves: Moves) -> Moves {
  var best = resume(fleet, market, last_moves)
  starts = openings(market)
  for opening in starts {
    found = allocate(market, passing_order(market, opening), opening)
    if found.value() > best.value() { best = found }
  }

  best = polish(fleet, market, best)

  // This makes no more fresh starts than those above, so that it takes no longer than they did.
  reopened = reopen_loops(market, best, starts.size - 1)
  if reopened.value() > best.value() { best = polish(fleet, market, reopened) }

  // Chains are numbered in the order of their people, whether or not they have begun.
  moves = best.moves(market)
  Map.of(fleet.people.keys().filter(id => moves.has(id)), id => (id, moves[id]))
}

fn polish(fleet: Fleet, market: Market, take best: Allocation) -> Allocation {
  loop {
    polished = resume(fleet, market, best.moves(market))
    if polished.value() <= best.value() { return best }
    best = polished
  }
}

// Where people could use each other's laptops, the order decides whose purchase starts the chain,
// and the cheapest may start the shortest. A fleet can have many such loops, and each opening mends
// at most one. So this opens them all where hand-me-downs are scarcest, and then tries putting one
// kind of person first at a time, keeping each change that helps.
fn reopen_loops(market: Market, take best: Allocation, tries: Int) -> Allocation {
  if best.held_back(market).is_empty() { return best }
  by_supply = allocate(market, passing_order(market, worst_supplied_first(market)), [])
  if by_supply.value() > best.value() { best = by_supply }
  if tries == 0 { return best }

  var groups = groups_to_move(market, best.held_back(market))
  for _ in 0..tries {
    if groups.is_empty() { break }
    group = groups.remove(0)
    found = allocate(market, best.order.sorted_by(taker => not group.has(taker)), [])
    if found.value() > best.value() {
      best = found
      groups = groups_to_move(market, best.held_back(market))
    }
  }

  best
}

// Each kind of person all together, and then one of them alone.
fn groups_to_move(market: Market, take takers: List<Size>) -> List<List<Size>> {
  var groups = List<List<Size>>()
  while takers.first() is some(first) {
    alike = takers.filter(taker => market.are_alike(taker, first))
    takers.retain(taker => not alike.has(taker))
    groups.push(alike)
    if alike.size > 1 { groups.push([first]) }
  }

  groups
}

// Starts from the purchases in `moves`, with an order in which their chains can form again and
// anyone else can join the end of one. So if those moves are still possible, this does as well.
fn resume(fleet: Fleet, market: Market, moves: Moves) -> Allocation {
  known = moves.filter((person, source) => fleet.people.has(person) and fleet.knows(source))
  var served = List<Size>(), buyers = List<Size>()
  var on_hand = market.lots.map(lot => lot.source)
  for link in chains_of(fleet, known).flat_map(chain => chain.links) {
    taker = market.takers.find_where(it => it.id == link.person) else continue
    served.push(taker)
    if link.gets is :used(_) { continue }
    if on_hand.find(link.gets) is some(bought) {
      on_hand.swap_remove(bought)
    } else {
      buyers.push(taker)
    }
  }

  others = passing_order(market, served).filter(taker => not served.has(taker))
  allocate(market, served + others, buyers)
}

// The purchase with the best value for money can leave too little for a better one. So besides an
// empty opening, this tries buying first for one of each kind of person.
fn openings(market: Market) -> List<List<Size>> {
  var openings: List<List<Size>> = [[]], kinds = Set<(Int, Int)>()
  for index, taker in market.takers {
    purchase = taker.purchase else continue
    kind = (purchase.value, taker.own.map(lot => market.lots[lot].offers.size) else 0)
    if purchase.price <= market.budget and kinds.add(kind) { openings.push([index]) }
  }

  work_for_each =
    market.takers.size * (market.takers.size + market.lots.sum(lot => lot.offers.size))
  openings.truncate(1 + effort / max(1, work_for_each))
  openings
}
