import test_tabs
import ./document { read_copy }
import ./histories { after_history }
import ./pages { jobs_left, open_on }
import ./planner/set_ups { set_ups_in }
import ./rollouts { plan_of }
import ./rules/fixtures { cupboard, one_model_office, set_wiped }
import ./rules/records { Budget }

fn done_at(job: Str, start: Int, end: Int) -> Text {
  `[{JOB},{"technician":"Sam","start":START,"end":END,"over_at":END}]`
    .replace("JOB", job)
    .replace("START", "{start}")
    .replace("END", "{end}")
}

// The office as it was saved before laptops had lists of set-ups, with a Big set up for Eve, who is
// 1, and then for Ana, who is 2. `meant_for` has each bought Big's person, and `served` those whose
// handover is done.
fn earlier_save(budget: Budget, meant_for: [Int], served: [Int]) -> Text {
  var team = one_model_office()
  team.policy.budget = budget
  done = [done_at(`"set_up":[1,1]`, 540, 585), done_at(`"set_up":[2,1]`, 585, 630)]
    + served.map(id => done_at(`"hand_over":` + "{id}", 450 + 180 * id, 480 + 180 * id))
  `{"fleet":FLEET,"progress":{"bought":[BOUGHT],"done":[DONE],"handed":[HANDED]}}`
    .replace("FLEET", json.encode(team))
    .replace(
      "BOUGHT",
      meant_for
        .map(id => `{"model":1,"price":2000.00,"person":ID}`.replace("ID", "{id}"))
        .join(","),
    )
    .replace("DONE", done.join(","))
    .replace("HANDED", served.map(id => `[ID,{"new":1}]`.replace("ID", "{id}")).join(","))
}

fn set_ups_on_opening(budget: Budget, meant_for: List<Int>, served: List<Int>) -> Text {
  opened = read_copy(earlier_save(budget, meant_for, served)) else return "refused"
  expect read_copy(json.encode(opened)) == opened
  set_ups_in(plan_of(opened))
}

test set_ups_on_opening {
  2000, [1], []        => "09:00 Eve x, 09:45 Ana x, 10:30 Eve"
  2000, [2], []        => "09:00 Eve x, 09:45 Ana x, 10:30 Eve"
  4000, [2], [2]       => "09:00 Eve x, 09:45 Ana x, 10:30 Eve"
  4000, [1, 2], []     => "09:00 Eve x, 09:45 Ana x"
  4000, [1, 3], []     => "09:00 Eve x, 09:45 Ana x"
  2000, [1], [1]       => "09:00 Eve x, 09:45 Ana x"
  4000, [2, 1], [2, 1] => "09:00 Eve x, 09:45 Ana x"
}

test "the browser's own earlier work opens, with the set-up that it lacked" with test_tabs {
  tab = open_on(earlier_save(4000, [2], [2]))
  expect jobs_left(tab)[..2] == ["08 Sam 10:30 Set up a new Big", "08 Sam 11:15 Give Eve a new Big"]
}

test "any progress that was saved with no lists of set-ups opens, as it was done and paid" (
  seed: u32,
) {
  set_time_limit(5m)
  var saved = after_history(seed, 6, 40, has_dropouts: true).saved
  now = saved.so_far()
  if now.done.any((job, _) => job is :set_up_again(_, _, _)) { return }
  bought = now.bought.map(laptop => Bought { ..laptop, set_ups: [] })
  opened =
    as_progress(with_lists_of_set_ups(ProgressV1 { bought, done: now.done, handed: now.handed }))
  expect could_have_happened(saved.fleet, opened) and opened.done == now.done
  expect opened.bought.map(laptop => Bought { ..laptop, set_ups: [] }) == bought
  expect opened.bought.sum(laptop => laptop.set_ups.size)
    == now.bought.sum(laptop => laptop.set_ups.size)
  saved.progress = opened
  _ = plan_of(saved)
}

test "an empty progress that only kept the last moves opens as no progress, with those moves" {
  is_settled = each(false, true)
  var team = cupboard()
  set_wiped(edit team, "K1", true)

  // Sal is to get K1, though a search would give it to Ana and help them both.
  text =
    `{"fleet":FLEET,"last_moves":[[3,{"used":4}]],"progress":{"stet_version":2,"is_settled":FLAG}}`
      .replace("FLEET", json.encode(team))
      .replace("FLAG", "{is_settled}")
  opened = read_copy(text) else panic("the copy was refused")
  expect opened.progress is none and plan_of(opened).moves.size == if is_settled { 1 } else { 2 }
  expect read_copy(json.encode(opened)) == opened
}
