import test_tabs
import ./document { read_copy }
import ./histories { after_history }
import ./pages { jobs_left, open_on }
import ./planner/set_ups { set_ups_in }
import ./rollouts { plan_of }
import ./rules/fixtures { cupboard, model_named, one_model_office, person_named, set_wiped }
import ./rules/records { Budget }

fn done_at(job: Str, start: Int, end: Int) -> Text {
  `[{JOB},{"technician":"Sam","start":START,"end":END,"over_at":END}]`
    .replace("JOB", job)
    .replace("START", "{start}")
    .replace("END", "{end}")
}

// The office as it was saved before laptops had lists of set-ups, with a Big set up for Eve, who is
// 1, and then for Ana, who is 2. `meant_for` has each bought Big's person, and `served` those whose
// handover is done.
fn earlier_save(budget: Budget, meant_for: [Int], served: [Int]) -> Text {
  var team = one_model_office()
  team.policy.budget = budget
  done = [done_at(`"set_up":[1,1]`, 540, 585), done_at(`"set_up":[2,1]`, 585, 630)]
    + served.map(id => done_at(`"hand_over":` + "{id}", 450 + 180 * id, 480 + 180 * id))
  `{"fleet":FLEET,"progress":{"bought":[BOUGHT],"done":[DONE],"handed":[HANDED]}}`
    .replace("FLEET", json.encode(team))
    .replace(
      "BOUGHT",
      meant_for
        .map(id => `{"model":1,"price":2000.00,"person":ID}`.replace("ID", "{id}"))
        .join(","),
    )
    .replace("DONE", done.join(","))
    .replace("HANDED", served.map(id => `[ID,{"new":1}]`.replace("ID", "{id}")).join(","))
}

fn set_ups_on_opening(budget: Budget, meant_for: List<Int>, served: List<Int>) -> Text {
  opened = read_copy(earlier_save(budget, meant_for, served)) else return "refused"
  expect read_copy(json.encode(opened)) == opened
  set_ups_in(plan_of(opened))
}

test set_ups_on_opening {
  2000, [1], []        => "09:00 Eve x, 09:45 Ana x, 10:30 Eve"
  2000, [2], []        => "09:00 Eve x, 09:45 Ana x, 10:30 Eve"
  4000, [2], [2]       => "09:00 Eve x, 09:45 Ana x, 10:30 Eve"
  4000, [1, 2], []     => "09:00 Eve x, 09:45 Ana x"
  4000, [1, 3], []     => "09:00 Eve x, 09:45 Ana x"
  2000, [1], [1]       => "09:00 Eve x, 09:45 Ana x"
  4000, [2, 1], [2, 1] => "09:00 Eve x, 09:45 Ana x"
}

test "the browser's own earlier work opens, with the set-up that it lacked" with test_tabs {
  tab = open_on(earlier_save(4000, [2], [2]))
  expect jobs_left(tab)[..2] == ["08 Sam 10:30 Set up a new Big", "08 Sam 11:15 Give Eve a new Big"]
}

test "any progress that was saved with no lists of set-ups opens, as it was done and paid" (
  seed: u32,
) {
  set_time_limit(5m)
  var saved = after_history(seed, 6, 40, has_dropouts: true).saved
  now = saved.so_far()
  var done = Map<JobV1, Booking>()
  for job, booking in now.done {
    earlier: JobV1 = match job {
      :set_up(person, model, 1) => :set_up(person, model)
      :set_up(_, _, _) => return
      :wipe(laptop) => :wipe(laptop)
      :hand_over(person) => :hand_over(person)
    }

    done[earlier] = booking
  }

  bought = now.bought.map(it => BoughtV1 { model: it.model, price: it.price, person: it.person })
  opened = as_progress(with_lists_of_set_ups(ProgressV1 { bought, done, handed: now.handed }))
  expect could_have_happened(saved.fleet, opened) and opened.done == now.done
  expect opened.bought.map(laptop => Bought { ..laptop, set_ups: [] })
    == now.bought.map(laptop => Bought { ..laptop, set_ups: [] })
  expect opened.bought.sum(laptop => laptop.set_ups.size)
    == now.bought.sum(laptop => laptop.set_ups.size)
  saved.progress = opened
  _ = plan_of(saved)
}

// The Big was set up for Eve, for Ana and for Eve again, by Sam, who has since become Samuel.
const with_a_set_up_again = [
  `{"fleet":FLEET,"last_moves":[[1,{"new":1}],[2,{"used":1}],[3,{"used":2}]],`,
  `"leftovers_notice":"shown","progress":{"stet_version":2,`,
  `"bought":[{"model":1,"price":1900.00,"person":1,`,
  `"set_ups":[{"set_up":[1,1]},{"set_up":[2,1]},{"set_up_again":[1,1,2]}]}],`,
  `"done":[DONE],"handed":[],"renamed":[[{"set_up_again":[1,1,2]},"Samuel"]],`,
  `"appointments":[[{"hand_over":1},{"technician":"Samuel","start":2100,"end":2130,"over_at":2130}]],`,
  `"rest_from":"2027-03-09","is_settled":true}}`,
].join("")

test "a set-up that was saved as another kind of job opens as a second one, and still counts" {
  var team = one_model_office()
  team.workshop.technicians[0].name = "Samuel"
  done = [
    done_at(`"set_up":[1,1]`, 540, 585),
    done_at(`"set_up":[2,1]`, 585, 630),
    done_at(`"set_up_again":[1,1,2]`, 630, 675),
  ]

  text = with_a_set_up_again.replace("FLEET", json.encode(team)).replace("DONE", done.join(","))
  opened = read_copy(text) else panic("the copy was refused")
  (plan, eve) = (plan_of(opened), person_named(team, "Eve"))
  second = Job.set_up(eve, model_named(team, "Big"), 2)
  expect set_ups_in(plan) == "09:00 Eve x, 09:45 Ana x, 10:30 Eve x"
  expect plan.awaited_by(:hand_over(eve)) == second and plan.jobs[:hand_over(eve)].start == 2100
  expect plan.progress.renamed.get(second) == "Samuel" and plan.cost() == 1900
  expect plan.progress.rest_from == team.workshop.date_of(1)
  expect opened.keeps_last_moves and opened.leftovers_notice == :shown
  expect read_copy(json.encode(opened)) == opened
}

test "an empty progress that only kept the last moves opens as no progress, with those moves" {
  is_settled = each(false, true)
  var team = cupboard()
  set_wiped(edit team, "K1", true)

  // Sal is to get K1, though a search would give it to Ana and help them both.
  text =
    `{"fleet":FLEET,"last_moves":[[3,{"used":4}]],"progress":{"stet_version":2,"is_settled":FLAG}}`
      .replace("FLEET", json.encode(team))
      .replace("FLAG", "{is_settled}")
  opened = read_copy(text) else panic("the copy was refused")
  expect opened.progress is none and plan_of(opened).moves.size == if is_settled { 1 } else { 2 }
  expect read_copy(json.encode(opened)) == opened
}
