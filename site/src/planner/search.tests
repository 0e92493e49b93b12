import ../histories { after_history }
import ../rules/decisions
import ../rules/fit
import ../rules/fixtures { empty_fleet, with_everyone_promised }
import ../rules/ids { LaptopId, ModelId, PersonId }
import ../rules/plan { Plan, cost_of }
import ../rules/progress { Bought }
import ../rules/records { Money, Source }
import ../rules/specs { System }
import ./budgets { try_budgets }
import ./looped_fleets { add_crossed_team, ringed_fleet }
import ./planner { count_helped_without_chains, make_plan }
import ./random_fleets { each_fleet, random_fleet, varied_fleet }

// A slow, plain planner to compare with, which tries every way of handing out the laptops.

fn all_sources(team: Fleet) -> List<Source> {
  team.models.map((id, _) => Source.new(id)) + team.laptops.map((id, _) => Source.used(id))
}

fn may_have(team: Fleet, person: PersonId, source: Source) -> Bool {
  if not fit.suits(team, source, person) { return false }
  if source is :used(id) {
    if team.laptops[id].holder == person or not fit.can_be_reused(team, team.laptops[id]) {
      return false
    }

    if team.people.any((other, it) => other != person and it.standing == :promised(source)) {
      return false
    }
  }

  match team.people[person].standing {
    :excluded => false
    :promised(promised) => source == promised
    :open | :promised_any => {
      own = Source.used(team.laptop_of(person) else return true)
      not fit.suits(team, own, person)
        or fit.hardware_of(team, source).improves_on(fit.hardware_of(team, own))
    }
  }
}

// Whether following this person's laptop back leads to a purchase or to stock.
fn has_a_start(team: Fleet, moves: Moves, person: PersonId) -> Bool {
  var at = person
  for _ in 0..moves.size {
    :used(laptop) = (moves.get(at) else return false) else return true
    at = team.laptops[laptop].holder else return true
  }

  false
}

// Promises kept, urgent people helped and people helped, which matter in that order.
fn score(team: Fleet, moves: Moves) -> (Int, Int, Int) {
  helped = moves.keys().filter(person => fit.is_in_need(team, person))
  kept = moves.count((person, _) => team.people[person].standing.is_promise())
  (kept, helped.count(person => team.people[person].is_urgent), helped.size)
}

// What was paid, and the present price of each new laptop beyond those.
fn bill(team: Fleet, moves: Moves, bought: [Bought]) -> Money {
  var unpaid = copy moves
  for laptop in bought {
    unpaid.swap_remove(
      unpaid.keys().first_where(id => unpaid[id] == :new(laptop.model)) else continue
    )
  }

  bought.sum(laptop => laptop.price) + cost_of(team, unpaid)
}

fn best_score(
  team: Fleet,
  undecided: [PersonId],
  moves: Moves,
  bought: [Bought] = [],
) -> (Int, Int, Int) {
  if bill(team, moves, bought) > team.policy.budget { return (0, 0, 0) }
  person = undecided.first() else {
    return if moves.all((id, _) => has_a_start(team, moves, id)) {
      score(team, moves)
    } else {
      (0, 0, 0)
    }
  }

  var best = best_score(team, undecided[1..], moves, bought: bought)
  for source in all_sources(team) {
    if not may_have(team, person, source) or (source is :used(_) and moves.values().has(source)) {
      continue
    }

    var more = moves
    more[person] = source
    best = max(best, best_score(team, undecided[1..], more, bought: bought))
  }

  best
}

// How many more could have been helped. As many promises and urgent people are always expected.
fn people_missed(team: Fleet) -> Int {
  (found, best) = (score(team, make_plan(team).moves), best_score(team, team.people.keys(), Map()))
  expect (found.0, found.1) == (best.0, best.1) and found.2 <= best.2
  best.2 - found.2
}

test "on these small fleets the search does as well as trying everything" {
  set_time_limit(120s)
  for seed in u32(0)..3000 { expect people_missed(random_fleet(seed, 6)) == 0 }
}

test "on these small, varied fleets the search does as well as trying everything" {
  set_time_limit(120s)
  for seed in u32(0)..3000 { expect people_missed(varied_fleet(seed, 6)) == 0 }
}

test "once a rollout has begun, the search does as well with the rest as trying everything" {
  set_time_limit(5m)
  var missed = List<u32>()
  for seed in u32(0)..1000 {
    saved = after_history(seed, 6, 12).saved
    (team, progress) = (saved.fleet, saved.so_far())
    moves = make_plan(team, last_moves: saved.last_moves, progress: progress).moves
    undecided = team.people.keys().filter(id => not progress.handed.has(id))
    if score(team, moves) != best_score(team, undecided, progress.handed, bought: progress.bought) {
      missed.push(seed)
    }
  }

  expect missed == []
}

// The most urgent people, and then people, whom new laptops and stock alone could help. It never
// looks at a promise.
fn best_without_chains(
  team: Fleet,
  undecided: [PersonId],
  moves: Moves,
  bought: [Bought],
) -> (Int, Int) {
  if bill(team, moves, bought) > team.policy.budget { return (0, 0) }
  person =
    undecided.first() else return (moves.count((id, _) => team.people[id].is_urgent), moves.size)
  var best = best_without_chains(team, undecided[1..], moves, bought)
  if team.people[person].standing == :excluded or not fit.is_in_need(team, person) { return best }
  for source in all_sources(team) {
    is_free = source is not :used(id)
      or (team.laptops[id].holder is none
        and fit.can_be_reused(team, team.laptops[id])
        and not moves.values().has(source))
    if not is_free or not fit.suits(team, source, person) { continue }
    var more = moves
    more[person] = source
    best = max(best, best_without_chains(team, undecided[1..], more, bought))
  }

  best
}

test "the figure for doing without hand-me-downs is what trying everything gives, pinned or not" {
  set_time_limit(5m)
  var missed = List<u32>()
  for seed in u32(0)..500 {
    made = after_history(seed, 6, 6).plan
    var team = copy made.fleet
    if seed % 3 > 0 { decisions.pin(edit team, made.moves) }
    best = best_without_chains(team, team.people.keys(), Map(), made.bought)
    if count_helped_without_chains(team, bought: made.bought) != best.1 { missed.push(seed) }
  }

  expect missed == []
}

test "no promise changes that figure, at any budget in the chart" (seed: u32) {
  set_time_limit(5m)
  var team = each_fleet(seed, 12)
  decisions.pin(edit team, make_plan(team).moves)
  var released = copy team
  for id, person in team.people {
    if person.standing != :excluded { released.set_standing(id, :open) }
  }

  for trial in try_budgets(make_plan(team)) {
    released.policy.budget = trial.budget
    expect trial.helped_without_chains == count_helped_without_chains(released)
  }
}

fn count_waiting(team: Fleet, moves: Moves) -> Int {
  team.people.count((id, _) => fit.is_in_need(team, id) and not moves.has(id))
}

test "the least money that can help everyone in rings of roles does, promised or not" {
  set_time_limit(120s)
  (most, fleets) = each<(Int, u32)>((1, 200), (3, 200), (8, 40), (40, 4))
  var missed = List<u32>()
  for seed in 0..fleets {
    drawn = ringed_fleet(seed, most)
    team = if seed % 2 == 0 { drawn } else { with_everyone_promised(drawn) }
    if count_waiting(team, make_plan(team).moves) > 0 { missed.push(seed) }
  }

  expect missed == []
}

// The least that helps everyone in need, by trying everything. It's none if nothing does.
fn least_cost(team: Fleet, undecided: [PersonId], moves: Moves) -> Money? {
  person = undecided.first() else {
    return if moves.all((id, _) => has_a_start(team, moves, id)) {
      cost_of(team, moves)
    } else {
      none
    }
  }

  var costs = List<Money?>()
  if not fit.is_in_need(team, person) { costs.push(least_cost(team, undecided[1..], moves)) }
  for source in all_sources(team) {
    if not may_have(team, person, source) or (source is :used(_) and moves.values().has(source)) {
      continue
    }

    var more = moves
    more[person] = source
    costs.push(least_cost(team, undecided[1..], more))
  }

  costs.filter_map(cost => cost).min()
}

test "the least money that can help each of three crossed teams nearly always helps them all" {
  set_time_limit(120s)
  var missed = List<u32>()
  for seed in u32(0)..400 {
    var company = empty_fleet(0)
    for system in System.all {
      var team = empty_fleet(0)
      add_crossed_team(edit team, seed, system)
      add_crossed_team(edit company, seed, system)
      company.policy.budget += least_cost(team, team.people.keys(), Map())
        else panic("one model suits everyone")
    }

    if count_waiting(company, make_plan(company).moves) > 0 { missed.push(seed) }
  }

  // The search isn't exhaustive. In each of these, a team's best chain also runs through several
  // of the others, and putting one kind of person first doesn't reach it.
  expect missed == [41, 134, 200, 376]
}

fn is_to_be_had(plan: Plan, source: Source) -> Bool {
  match source {
    :new(id) => plan.cost() + plan.fleet.models[id].price <= plan.fleet.policy.budget
    :used(id) => plan.fate(id) == :in_stock
  }
}

test "nobody waits while there's money or a spare laptop for them" (seed: u32, people: u8) {
  team = each_fleet(seed, people % 25)
  made = make_plan(team)
  expect made.moves.all((person, source) => may_have(team, person, source))
  for id, person in team.people {
    if made.moves.has(id) or not (fit.is_in_need(team, id) or person.standing.is_promise()) {
      continue
    }

    expect not all_sources(team)
      .any(source => may_have(team, id, source) and is_to_be_had(made, source))
  }
}

test "pinning what a plan already does never makes it worse" (seed: u32, pinned: [u8]) {
  var team = each_fleet(seed, 16)
  moves = make_plan(team).moves
  for index, person in moves.keys() {
    if pinned.has(u8(index)) { team.set_standing(person, :promised(moves[person])) }
  }

  expect score(team, make_plan(team, last_moves: moves).moves) >= score(team, moves)
}

// A saved copy can have anything as its last plan, including loops and unknown ids.
test "any last plan leads to a plan that keeps the rules" (seed: u32, last: [(u8, Bool, u8)]) {
  team = each_fleet(seed, 8)
  last_moves: Moves = Map.of(
    last,
    ((person, is_new, id)) => (
      PersonId(person % 10),
      if is_new { Source.new(ModelId(id % 6)) } else { Source.used(LaptopId(id % 10)) },
    ),
  )
  made = make_plan(team, last_moves: last_moves)
  expect made.moves.all((person, source) => may_have(team, person, source))
}
