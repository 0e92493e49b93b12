import ../rollouts { begin }
import ./fixtures {
  add_spare, cupboard, laptop_tagged, model_named, one_model_office, person_named, set_wiped,
  with_memory,
}
import ./records { Laptop, Standing }

type Edit =
  | remove(name: Text)
  | scrap(tag: Text)
  | give(tag: Text, to: Text?)
  | exclude(name: Text)
  | promise(name: Text, tag: Text?)
  | promise_a_big(name: Text)
  | start_later
  | unmark(tag: Text)

fn apply(edit fleet: Fleet, change: Edit) {
  match change {
    :remove(name) => fleet.remove_person(person_named(fleet, name))
    :scrap(tag) => fleet.remove_laptop(laptop_tagged(fleet, tag))
    :give(tag, name) => {
      id = laptop_tagged(fleet, tag)
      fleet.save_laptop(id, Laptop {
        ..fleet.laptops[id],
        holder: name.map(it => person_named(fleet, it)),
        is_wiped: false,
      })
    }
    :exclude(name) => fleet.set_standing(person_named(fleet, name), :excluded)
    :promise(name, tag) => {
      certain = tag.map(it => Standing.promised(:used(laptop_tagged(fleet, it))))
      fleet.set_standing(person_named(fleet, name), certain else :promised_any)
    }
    :promise_a_big(name) =>
      fleet.set_standing(person_named(fleet, name), :promised(:new(model_named(fleet, "Big"))))
    :start_later => fleet.workshop.first_day = fleet.workshop.date_of(1)
    :unmark(tag) => set_wiped(edit fleet, tag, false)
  }
}

// The jobs are Eve's set-up, her handover, E1's wipe, Ana's handover and so on. Nobody can use X1.
fn refusal_after(ticks: Size, change: Edit) -> Refusal? {
  var team = one_model_office()
  add_spare(edit team, "X1", with_memory(1))
  refusal_in(team, ticks, change)
}

fn refusal_in(team: Fleet, ticks: Size, change: Edit) -> Refusal? {
  var office = begin(team)
  office.tick_first(ticks)
  before = copy office.saved
  office.change(fleet => apply(edit fleet, change)) catch refusal {
    expect office.saved == before
    return refusal
  }

  none
}

// Each edit is allowed one tick before it's refused.
test refusal_after {
  0, :start_later          => none
  1, :start_later          => :first_day_fixed
  0, :remove("Eve")        => none
  1, :remove("Eve")        => :in_done_job("Eve")
  3, :remove("Ana")        => none
  4, :remove("Ana")        => :in_done_job("Ana")
  0, :scrap("E1")          => none
  1, :scrap("E1")          => :laptop_fixed("Eve")
  2, :scrap("E1")          => :in_done_job("E1")
  3, :scrap("A1")          => none
  4, :scrap("A1")          => :in_done_job("A1")
  7, :scrap("X1")          => none
  0, :give("X1", "Eve")    => none
  1, :give("X1", "Eve")    => :laptop_fixed("Eve")
  1, :give("E1", none)     => :laptop_fixed("Eve")
  3, :give("A1", "Sal")    => none
  4, :give("A1", "Sal")    => :laptop_fixed("Ana")
  1, :exclude("Eve")       => none
  2, :exclude("Eve")       => :already_served("Eve")
  3, :promise_a_big("Ana") => none
  4, :promise_a_big("Ana") => :already_served("Ana")
  3, :promise("Sal", "E1") => none
  4, :promise("Sal", "E1") => :already_given("E1", "Ana")
  4, :promise("Ana", "E1") => none
  4, :promise("Ana", none) => none
  4, :promise_a_big("Eve") => none
  4, :promise_a_big("Sal") => none
}

test "a laptop that was wiped in stock can't be given a holder" {
  var team = one_model_office()
  team.policy.budget = 0
  add_spare(edit team, "X1", with_memory(16))
  var office = begin(team)
  office.tick_first(1)
  expect office.change(fleet => apply(edit fleet, :give("X1", "Sal"))) fails :holder_fixed("X1")
}

// The first job is to give Ana K1, which has no wipe.
fn refusal_with_k1_marked(ticks: Size, change: Edit) -> Refusal? {
  var team = cupboard()
  set_wiped(edit team, "K1", true)
  refusal_in(team, ticks, change)
}

test refusal_with_k1_marked {
  0, :unmark("K1")      => none
  1, :unmark("K1")      => :given_as_wiped("K1", "Ana")
  0, :scrap("K1")       => none
  1, :scrap("K1")       => :in_done_job("K1")
  0, :give("K1", "Eve") => none
  1, :give("K1", "Eve") => :holder_fixed("K1")
}

test "a laptop whose wipe was ticked can be marked and unmarked, even after its handover" {
  var office = begin(cupboard())
  office.tick_first(2)
  before = copy office.plan.jobs
  for is_wiped in [true, false] {
    office.change(fleet => set_wiped(edit fleet, "K1", is_wiped))
    expect office.plan.jobs == before
  }
}
