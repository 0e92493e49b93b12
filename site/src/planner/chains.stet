// Arranges a set of moves into chains, in which each person's old laptop goes to the next.
import ../rules/fleet { Fleet }
import ../rules/ids { LaptopId, PersonId }
import ../rules/plan { Moves, recipient_of }
import ../rules/records { Source }

pub data Link { person: PersonId, gets: Source, hands_in: LaptopId? }

// The first link gets a new laptop, or one from stock.
pub data Chain { links: List<Link> } where links.size >= 1

// Chains with an urgent person come first, and then the longest, since those take the most days.
pub fn chains_of(fleet: Fleet, moves: Moves) -> List<Chain> {
  var chains = moves.filter_map((person, source) => {
    is_first = source is not :used(laptop) or fleet.laptops[laptop].holder is none
    if is_first { follow(fleet, moves, person) } else { none }
  })

  chains.sort_by(chain => (not chain.is_urgent(fleet), -chain.links.size))
  chains
}

fn follow(fleet: Fleet, moves: Moves, first: PersonId) -> Chain {
  var links = List<Link>(), person = first
  loop {
    hands_in = fleet.laptop_of(person)
    links.push(Link { person, gets: moves[person], hands_in })
    person = recipient_of(moves, hands_in else break) else break
  }

  Chain { links }
}

pub fn Chain.moves(self) -> Moves { Map.of(@links, link => (link.person, link.gets)) }

fn Chain.is_urgent(self, fleet: Fleet) -> Bool {
  @links.any(link => fleet.people[link.person].is_urgent)
}
