import ../rollouts { Rollout, begin }
import ./fixtures { add_spare, laptop_tagged, march_office, model_named, person_named, with_memory }
import ./records { Laptop, Standing }

type Edit =
  | remove(name: Text)
  | scrap(tag: Text)
  | give(tag: Text, to: Text?)
  | exclude(name: Text)
  | promise(name: Text, tag: Text?)
  | promise_a_big(name: Text)
  | start_later

fn apply(edit fleet: Fleet, change: Edit) {
  match change {
    :remove(name) => fleet.remove_person(person_named(fleet, name))
    :scrap(tag) => fleet.remove_laptop(laptop_tagged(fleet, tag))
    :give(tag, name) => {
      id = laptop_tagged(fleet, tag)
      fleet.save_laptop(id, Laptop {
        ..fleet.laptops[id],
        holder: name.map(it => person_named(fleet, it)),
      })
    }
    :exclude(name) => fleet.set_standing(person_named(fleet, name), :excluded)
    :promise(name, tag) => {
      certain = tag.map(it => Standing.promised(:used(laptop_tagged(fleet, it))))
      fleet.set_standing(person_named(fleet, name), certain else :promised_any)
    }
    :promise_a_big(name) =>
      fleet.set_standing(person_named(fleet, name), :promised(:new(model_named(fleet, "Big"))))
    :start_later => fleet.workshop.first_day = fleet.workshop.date_of(1)
  }
}

// The jobs are Eve's set-up, her handover, E1's wipe, Ana's handover and so on. Nobody can use X1.
fn refusal_after(ticks: Size, change: Edit) -> Refusal? {
  var team = march_office()
  add_spare(edit team, "X1", with_memory(1))
  var office = begin(team)
  office.tick_first(ticks)
  before = copy office.saved
  office.change(fleet => apply(edit fleet, change)) catch refusal {
    expect office.saved == before
    return refusal
  }

  none
}

// Each edit is allowed one tick before it's refused.
test refusal_after {
  0, :start_later          => none
  1, :start_later          => :first_day_fixed
  0, :remove("Eve")        => none
  1, :remove("Eve")        => :in_done_job("Eve")
  3, :remove("Ana")        => none
  4, :remove("Ana")        => :in_done_job("Ana")
  0, :scrap("E1")          => none
  1, :scrap("E1")          => :laptop_fixed("Eve")
  2, :scrap("E1")          => :in_done_job("E1")
  3, :scrap("A1")          => none
  4, :scrap("A1")          => :in_done_job("A1")
  7, :scrap("X1")          => none
  0, :give("X1", "Eve")    => none
  1, :give("X1", "Eve")    => :laptop_fixed("Eve")
  1, :give("E1", none)     => :laptop_fixed("Eve")
  3, :give("A1", "Sal")    => none
  4, :give("A1", "Sal")    => :laptop_fixed("Ana")
  1, :exclude("Eve")       => none
  2, :exclude("Eve")       => :already_served("Eve")
  3, :promise_a_big("Ana") => none
  4, :promise_a_big("Ana") => :already_served("Ana")
  3, :promise("Sal", "E1") => none
  4, :promise("Sal", "E1") => :already_given("E1", "Ana")
  4, :promise("Ana", "E1") => none
  4, :promise("Ana", none) => none
  4, :promise_a_big("Eve") => none
  4, :promise_a_big("Sal") => none
}

test "a laptop that was wiped in stock can't be given a holder" {
  var team = march_office()
  team.policy.budget = 0
  add_spare(edit team, "X1", with_memory(16))
  var office = begin(team)
  office.tick_first(1)
  expect office.change(fleet => apply(edit fleet, :give("X1", "Sal"))) fails :holder_fixed("X1")
}
