// Arranges a set of moves into chains, in which each person's old laptop goes to the next.
import ../rules/fleet { Fleet }
import ../rules/ids { LaptopId, PersonId }
import ../rules/plan { Moves, is_skipped, recipient_of }
import ../rules/progress { Progress }
import ../rules/records { Source }
import ../rules/timetable { Job }

pub data Link { person: PersonId, gets: Source, hands_in: LaptopId? }

// The first link gets a new laptop, or one from stock.
pub data Chain { links: List<Link> } where links.size >= 1

// Chains with an urgent person come first, and then the longest, since those take the most days.
pub fn chains_of(fleet: Fleet, moves: Moves) -> List<Chain> {
  var chains = moves.filter_map((person, source) => {
    is_first = source is not :used(laptop) or fleet.laptops[laptop].holder is none
    if is_first { follow(fleet, moves, person) } else { none }
  })

  chains.sort_by(chain => (not chain.is_urgent(fleet), -chain.links.size))
  chains
}

fn follow(fleet: Fleet, moves: Moves, first: PersonId) -> Chain {
  var links = List<Link>(), person = first
  loop {
    hands_in = fleet.laptop_of(person)
    links.push(Link { person, gets: moves[person], hands_in })
    person = recipient_of(moves, hands_in else break) else break
  }

  Chain { links }
}

pub fn Chain.moves(self) -> Moves { Map.of(@links, link => (link.person, link.gets)) }

// Each of these waits for the one before it.
pub fn Chain.jobs(self, fleet: Fleet, progress: Progress) -> List<Job> {
  var jobs = List<Job>()
  for link in @links {
    jobs += [progress.preparation_of(link.person, link.gets), :hand_over(link.person)]
  }

  // The last laptop is wiped too, before it goes into stock or is retired.
  if @links.last()?.hands_in is some(laptop) { jobs.push(:wipe(laptop)) }
  jobs.filter(job => not is_skipped(fleet, progress.done, job))
}

fn Chain.is_urgent(self, fleet: Fleet) -> Bool {
  @links.any(link => fleet.people[link.person].is_urgent)
}
