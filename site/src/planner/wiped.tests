// Plans that hand out a laptop that's marked as already wiped.
import random
import ../example { example_fleet }
import ../reports/rehearsal { carry_out }
import ../reports/sheets { clock, workdays_of }
import ../rollouts { begin }
import ../rules/fixtures { cupboard, laptop_tagged, monday, person_named, set_wiped }
import ../rules/plan { Plan }
import ../rules/recording
import ../rules/timetable { Job }
import ./planner { make_plan }
import ./random_fleets { each_fleet, with_wiped_stock }

const give_ana = Job.hand_over(person_named(cupboard(), "Ana"))
const wipe_k1 = Job.wipe(laptop_tagged(cupboard(), "K1"))

fn monday_of(plan: Plan) -> List<Text> {
  workdays_of(plan)[0].sheets[0].entries.map(it => "{clock(it.start)} {it.subject}")
}

test "a marked laptop's handover can be the day's first job, and waits for nothing" {
  var office = begin(cupboard())
  expect monday_of(office.plan) == ["09:00 K1", "12:15 Ana", "12:45 A1", "16:00 Sal", "16:30 S1"]
  office.change(fleet => set_wiped(edit fleet, "K1", true))
  expect monday_of(office.plan) == ["09:00 Ana", "09:30 A1", "12:45 Sal", "13:15 S1"]
  expect recording.tickable(office.plan) == Set.of([give_ana])
}

test "a mark isn't progress, and the next edit searches again" {
  var office = begin(cupboard())
  office.change(fleet => set_wiped(edit fleet, "K1", true))
  expect office.saved.progress is none and office.plan.moves.size == 2
  office.change(fleet => fleet.policy.budget = 2000)
  expect office.saved.progress is none and office.plan.moves.size == 3
}

test "a laptop that someone holds can't be marked" {
  var team = cupboard()
  expect set_wiped(edit team, "A1", true) fails :wiped_but_held("A1", "Ana")
  expect team == cupboard()
}

test "a wipe that was ticked before the mark runs its time, and goes if it's unticked" {
  var office = begin(cupboard())
  before = copy office.plan.jobs
  office.tick_first(1)
  office.change(fleet => set_wiped(edit fleet, "K1", true))
  office.record(recording.rebook_rest(office.plan))
  expect office.plan.jobs == before

  office.record(recording.tick(office.plan, give_ana))
  expect recording.untick(office.plan, wipe_k1) fails :out_of_turn
  for job in [give_ana, wipe_k1] { office.record(recording.untick(office.plan, job)) }

  expect monday_of(office.plan) == ["09:00 Ana", "09:30 A1", "12:45 Sal", "13:15 S1"]
}

test "in the example, marking the stock saves two jobs, and everyone gets what they did" {
  var company = begin(example_fleet(monday))
  before = copy company.plan
  for tag in ["LT-175", "LT-176"] { company.change(fleet => set_wiped(edit fleet, tag, true)) }

  expect before.jobs.size == 129 and company.plan.jobs.size == 127
  expect company.plan.jobs[:hand_over(person_named(before.fleet, "Ben Carter"))].start
    < 12 * 60 + 15
  expect company.plan.moves == before.moves and company.plan.cost() == 38_380
}

test "once a job is ticked, a mark takes away its wipe and moves no other job" {
  var company = begin(example_fleet(monday))
  before = copy company.plan
  dmitri = person_named(before.fleet, "Dmitri Orlov")
  set_up = before.awaited_by(:hand_over(dmitri)) else panic("nothing is set up for him")
  company.record(recording.tick(before, set_up))
  company.change(fleet => set_wiped(edit fleet, "LT-175", true))

  wipe = Job.wipe(laptop_tagged(before.fleet, "LT-175"))
  expect company.plan.jobs == before.jobs.filter((job, _) => job != wipe)
  expect company.plan.jobs.size == 128 and company.plan.moves == before.moves
  expect company.plan.jobs[:hand_over(person_named(before.fleet, "Ben Carter"))].start
    == 12 * 60 + 15
}

test "marks take away just their own wipes, and play no part in who gets which laptop" (seed: u32) {
  set_time_limit(120s)
  var rng = random.new(seed)
  marked = with_wiped_stock(edit rng, each_fleet(seed, 30))
  var unmarked = copy marked
  for _, laptop in marked.laptops { set_wiped(edit unmarked, laptop.tag, false) }

  (with_marks, without) = (make_plan(marked), make_plan(unmarked))
  needed =
    without.jobs.keys().filter(job => job is not :wipe(id) or not marked.laptops[id].is_wiped)
  expect with_marks.moves == without.moves and Set.of(with_marks.jobs.keys()) == Set.of(needed)
  carry_out(with_marks)
}
