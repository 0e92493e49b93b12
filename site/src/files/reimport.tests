// Importing one's own inventory again, in place of everyone.
import random
import test_tabs { BrowserTab }
import ../example { example_fleet }
import ../histories { after_history }
import ../pages {
  downloaded_inventory, downloaded_jobs, exclude, go_to, headline, import_sheet, open_with,
  purchases, set_budget,
}
import ../planner/random_fleets { each_fleet }
import ../reports/words
import ../rollouts { begin }
import ../rules/fixtures { monday }
import ../rules/plan { Plan }
import ../rules/records { Person }
import ./inventory

test "an unchanged inventory leaves the work sheets and the purchase list as they were"
    with test_tabs {
  set_time_limit(120s)
  tab = open_with(example_fleet(monday))
  exclude(tab, "Mei Tanaka")
  (jobs, to_buy) = (downloaded_jobs(tab), purchases(tab, "to-buy"))
  import_sheet(tab, downloaded_inventory(tab), replaces: true)
  tab.click("Replace")
  go_to(tab, "Chains")
  expect headline(tab) == "20 new laptops help 53 of 60 people"
  expect downloaded_jobs(tab) == jobs and purchases(tab, "to-buy") == to_buy
}

// Each job without its time, in no special order.
fn tasks_in(tab: BrowserTab) -> List<Text> {
  downloaded_jobs(tab).map(line => "{line.split(',').list()[4]}").sorted()
}

test "reversed rows with a mark leave everyone their laptop, and save that wipe" with test_tabs {
  set_time_limit(120s)
  tab = open_with(example_fleet(monday))
  for budget in ["20000", "39000"] { set_budget(tab, budget) }

  before = tasks_in(tab)
  lines = downloaded_inventory(tab)
    .lines()
    .map(line => if line.contains("LT-175") { "{line.cut_last(',').0},yes" } else { "{line}" })

  import_sheet(tab, (lines[..1] + lines[1..].reversed()).join("\n"), replaces: true)
  tab.click("Replace")
  expected = before.filter(job => not job.starts_with("Wipe LT-175"))
  expect tasks_in(tab) == expected and expected.size == before.size - 1
  tab.reload()
  expect tasks_in(tab) == expected
}

// Who gets which laptop, by names and tags in lower case.
fn handed_out(plan: Plan) -> List<Text> {
  plan.moves
    .map(
      (
        id,
        source,
      ) => "{plan.fleet.people[id].name}: {words.laptop_name(plan.fleet, source)}".lower_ascii()
    )
    .sorted()
}

test "whatever came before, no order of rows, mark or case changes who gets which laptop" (
  seed: u32,
) {
  set_time_limit(5m)
  var rng = random.new(seed), rollout = after_history(seed, 20, 6, has_marks: true)
  if seed % 3 > 0 { rollout.save(rollout.snapshot().without_progress()) }

  lines = inventory.to_csv(rollout.saved.fleet).lines()
  var rows = List<Text>()
  for line in lines[1..] {
    var cells = line.split(',').list().map(cell => "{cell}")
    if cells[0] == "" and rng.below(2) == 0 { cells[cells.size - 1] = "yes" }
    if seed % 2 == 0 {
      (cells[0], cells[3]) = (cells[0].lower_ascii(), cells[3].upper_ascii())
    }

    rows.push(cells.join(","))
  }

  rng.shuffle(edit rows)
  before = handed_out(rollout.plan)
  rollout.replace_everyone("{lines[0]}\n{rows.join("\n")}")
  expect handed_out(rollout.plan) == before
}

test "an import that changes someone gives the plan that the same edit does" (seed: u32) {
  set_time_limit(5m)
  var rollout = begin(each_fleet(seed, 20))
  rollout.change(fleet => fleet.policy.budget += 1000)
  var edited = copy rollout
  id = rollout.saved.fleet.people.key_at(seed % 20)
  edited.change(fleet => fleet.save_person(id, Person {
    ..fleet.people[id],
    is_urgent: not fleet.people[id].is_urgent,
  }))

  rollout.replace_everyone(inventory.to_csv(edited.saved.fleet))
  expect handed_out(rollout.plan) == handed_out(edited.plan)
}
