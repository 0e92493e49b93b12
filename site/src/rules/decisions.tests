import json
import random
import ../files/importing
import ../files/inventory
import ../files/sheet { read_sheet }
import ../planner/chains { chains_of }
import ../planner/planner { make_plan }
import ../planner/random_fleets { random_fleet }
import ./ids { PersonId }

// A plain model, which keeps what Pin promised apart from what was decided one by one.
data Ledger { by_hand: Map<PersonId, Standing>, by_pin: Moves = Map() }

fn Ledger.standing(self, id: PersonId) -> Standing {
  :promised(@by_pin.get(id) else return @by_hand[id])
}

fn Ledger.decide(edit self, id: PersonId, standing: Standing) {
  @by_hand[id] = standing
  _ = @by_pin.swap_remove(id)
}

// Presses the chain's one button, which is Pin or Unpin.
fn Ledger.press(edit self, chain: Moves) {
  unpromised = chain.filter((id, source) => @standing(id) != :promised(source))
  if not unpromised.is_empty() {
    for id, source in unpromised { @by_pin[id] = source }
  } else if chain.any((id, _) => @by_pin.has(id)) {
    @by_pin.retain((id, _) => not chain.has(id))
  } else {
    for id, _ in chain { @decide(id, :open) }
  }
}

test "whatever is done between Pin and Unpin, Unpin takes away only what Pin added" (seed: u32) {
  var team = random_fleet(seed, 8), rng = random.new(seed)
  var ledger = Ledger { by_hand: Map.of(team.people.keys(), id => (id, team.people[id].standing)) }
  for _ in 0..30 {
    moves = make_plan(team).moves
    chains = chains_of(team, moves)
    someone = team.people.key_at(rng.below(team.people.size))
    match rng.below(12) {
      0..=5 if not chains.is_empty() => {
        chain = chains[rng.below(chains.size)].moves()
        if is_pinned(team, chain) { unpin(edit team, chain) } else { pin(edit team, chain) }
        ledger.press(chain)
      }
      6..=8 => {
        planned = moves.get(someone).map(source => Standing.promised(source)) else :open
        standing: Standing = [planned, planned, :promised_any, :open, :excluded][rng.below(5)]
        team.set_standing(someone, standing)
        ledger.decide(someone, standing)
      }
      9 if ledger.standing(someone) is :promised(:used(laptop)) => {
        team.remove_laptop(laptop)
        ledger.decide(someone, :promised_any)
      }
      10 => team = importing.with_rows(team, read_sheet(inventory.to_csv(team)).rows)
      else => team = json.decode<Fleet>(json.encode(team))
    }

    for id, person in team.people { expect person.standing == ledger.standing(id) }
  }
}
