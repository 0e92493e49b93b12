// Which done set-ups still count, once laptops have changed hands.
import ../reports/sheets { clock }
import ../rollouts { Rollout, begin, jobs_by_time }
import ../rules/fixtures { model_named, one_model_office, person_named }
import ../rules/ids { PersonId }
import ../rules/plan { Plan }
import ../rules/recording
import ../rules/records { Standing }

const eve = person_named(one_model_office(), "Eve")
const ana = person_named(one_model_office(), "Ana")
const big = model_named(one_model_office(), "Big")

// Each set-up's time and person, with an x if it's done.
pub fn set_ups_in(plan: Plan) -> Text {
  jobs_by_time(plan)
    .filter_map(job => {
      :set_up(person, _, _) = job else return none
      name = plan.fleet.people[person].name
      "{clock(plan.jobs[job].start)} {name}{if plan.progress.done.has(job) { " x" } else { "" }}"
    })
    .join(", ")
}

fn Rollout.set_up(edit self, person: PersonId) {
  @record(
    recording.tick(@plan, @plan.awaited_by(:hand_over(person)) else panic("they get nothing"))
  )
}

fn Rollout.decide_for_eve(edit self, standing: Standing) {
  @change(fleet => fleet.set_standing(eve, standing))
}

// The one Big has been set up for Eve and then for Ana, and is to go to Eve.
fn back_with_eve() -> Rollout {
  var office = begin(one_model_office())
  office.set_up(eve)
  office.decide_for_eve(:excluded)
  office.set_up(ana)
  office.decide_for_eve(:open)
  office
}

test "one laptop can go back and forth, with a set-up each time, and is paid for once" {
  var office = back_with_eve()
  office.set_up(eve)
  office.decide_for_eve(:excluded)
  office.set_up(ana)
  office.decide_for_eve(:open)
  expect set_ups_in(office.plan) == "09:00 Eve x, 09:45 Ana x, 10:30 Eve x, 11:15 Ana x, 12:00 Eve"
  expect office.plan.cost() == 2000 and office.plan.to_buy.is_empty()
}

test "buying a second laptop doesn't make the first set-up count again" {
  var office = back_with_eve()
  office.change(fleet => {
    fleet.policy.budget = 4000
    fleet.set_standing(ana, :promised(:new(big)))
  })

  office.record(recording.mark_as_bought(office.plan))
  expect office.plan.bought.map(it => it.person) == [some(ana), some(eve)]
  expect recording.tick(office.plan, :hand_over(eve)) fails :out_of_turn
}

test "unticking the other person's set-up makes the first count again" {
  var office = back_with_eve()
  office.record(recording.untick(office.plan, :set_up(ana, big, 1)))
  expect set_ups_in(office.plan) == "09:00 Eve x"
  expect recording.tickable(office.plan).has(:hand_over(eve))
}

test "a set-up that no longer counts goes if it's unticked, and the fresh one stays put" {
  var office = back_with_eve()
  office.record(recording.untick(office.plan, :set_up(eve, big, 1)))
  expect set_ups_in(office.plan) == "09:45 Ana x, 10:30 Eve"
}

test "a laptop that has had no set-up is used before one that's ready for someone else" {
  var team = one_model_office()
  team.policy.budget = 4000
  team.set_standing(ana, :promised(:new(big)))
  var office = begin(team)
  office.record(recording.mark_as_bought(office.plan))
  office.set_up(eve)
  sal = person_named(team, "Sal")
  office.change(fleet => {
    for person in [eve, ana] { fleet.set_standing(person, :excluded) }
  })

  office.set_up(sal)
  office.decide_for_eve(:open)
  expect recording.tickable(office.plan).has(:hand_over(eve))
}
