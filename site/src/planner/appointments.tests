// Which undone jobs keep their time once a job is ticked, and where the others go.
import ../example { example_fleet }
import ../files/importing { with_only_rows }
import ../files/inventory
import ../files/sheet { read_sheet }
import ../reports/sheets { clock }
import ../rollouts { Rollout, begin, jobs_by_time, plan_of }
import ../rules/fixtures {
  add_model, add_person, model_named, monday, one_model_office, person_named,
}
import ../rules/plan { Plan }
import ../rules/recording
import ../rules/specs { Needs }
import ../rules/timetable { Booking, Job }
import ../rules/workshop { Technician, minute_of }
import ./random_fleets { random_fleet, varied_fleet }

fn office_with_ticks(count: Size) -> Rollout {
  var office = begin(one_model_office())
  office.tick_first(count)
  office
}

// The day of March and the time of each undone job.
fn times(plan: Plan) -> Text {
  undone = jobs_by_time(plan).filter(job => not plan.progress.done.has(job))
  undone.map(job => "{8 + plan.jobs[job].day()} {clock(plan.jobs[job].start)}").join(", ")
}

test "a job that has to move takes the time of one that waits for it" {
  var office = office_with_ticks(3)
  office.record(recording.plan_rest_from(office.plan, office.plan.fleet.workshop.date_of(1)))
  expect times(office.plan) == "9 09:00, 9 09:30, 9 12:45, 9 13:15"
}

test "a handover keeps its time when its laptop changes, until the rest is rebooked" {
  var office = office_with_ticks(3)
  office.change(fleet => fleet.set_standing(person_named(fleet, "Ana"), :excluded))
  expect times(office.plan) == "9 09:00, 9 09:30"
  office.record(recording.rebook_rest(office.plan))
  expect times(office.plan) == "8 13:30, 8 14:00"
}

test "shorter jobs keep their times, and longer ones move only what's no longer ready" {
  var office = office_with_ticks(3)
  office.change(fleet => fleet.workshop.timings.hand_over = 10)
  expect times(office.plan) == "8 13:30, 8 14:00, 9 09:00, 9 09:30"
  office.change(fleet => fleet.workshop.timings.hand_over = 40)
  expect times(office.plan) == "8 13:30, 8 14:10, 9 09:00, 9 09:40"
}

test "once nothing is ticked, no time is kept" {
  var office = office_with_ticks(1)
  office.change(fleet => fleet.set_standing(person_named(fleet, "Ana"), :excluded))
  expect times(office.plan) == "8 09:45, 8 10:15, 9 09:00, 9 09:30"
  office.record(recording.untick(office.plan, jobs_by_time(office.plan)[0]))
  expect times(office.plan) == "8 09:00, 8 09:45, 8 10:15, 8 13:30, 8 14:00"
}

test "a set-up of another model is booked, though one is done for that person" {
  var office = office_with_ticks(1)
  eve = person_named(office.plan.fleet, "Eve")
  office.change(fleet => {
    fleet.policy.budget = 5000
    add_model(edit fleet, "Huge", 64, 3000)
    fleet.set_standing(eve, :promised(:new(model_named(fleet, "Huge"))))
  })

  jobs = jobs_by_time(office.plan).filter(job => job.is_set_up_for(eve))
  expect jobs.map(job => office.plan.progress.done.has(job)) == [true, false]
}

test "a set-up keeps its time when its model changes" {
  var company = begin(example_fleet(monday))
  company.tick_first(1)
  before = copy company.plan
  grace = person_named(before.fleet, "Grace Okafor")
  (swift, forge) = (model_named(before.fleet, "Swift 14"), model_named(before.fleet, "Forge 16"))
  company.change(fleet => fleet.set_standing(grace, :promised(:new(forge))))
  expect company.plan.jobs[:set_up(grace, forge, 1)] == before.jobs[:set_up(grace, swift, 1)]
}

test "in the example, neither unticking nor importing everyone in reverse changes a job" {
  var company = begin(example_fleet(monday))
  before = copy company.plan
  company.tick_first(51)
  for job in reverse jobs_by_time(before)[25..51] {
    company.record(recording.untick(company.plan, job))
    expect company.plan.jobs == before.jobs
  }

  lines = inventory.to_csv(before.fleet).lines().map(line => "{line.replace("Mei", "MEI")}")
  rows = ([lines[0]] + lines[1..].reversed()).join("\n")
  imported = with_only_rows(before.fleet, read_sheet(rows).rows)
  company.change(fleet => fleet = copy imported)
  expect company.plan.fleet != before.fleet
  expect company.plan.jobs == before.jobs and company.plan.moves == before.moves
}

test "a technician who is renamed keeps their appointments, and isn't booked over what they did" {
  var company = begin(example_fleet(monday))
  company.tick_first(10)
  before = copy company.plan
  for (was, now) in [("Sam", "Samuel"), ("Samuel", "Sammy")] {
    company.change(fleet => {
      fleet.save_technician(was, Technician { ..fleet.workshop.technicians[0], name: now })
    })
  }

  company.record(recording.untick(company.plan, jobs_by_time(before)[9]))
  for _ in 0..2 {
    for job, was in before.jobs {
      is_renamed = was.technician == "Sam" and not company.plan.progress.done.has(job)
      expect company.plan.jobs[job]
        == if is_renamed { Booking { ..was, technician: "Sammy" } } else { was }
    }

    company.record(recording.rebook_rest(company.plan))
  }
}

test "a newcomer doesn't inherit an appointment, even before the last edit has been planned" {
  var office = office_with_ticks(3)
  var team = copy office.saved.fleet
  for name in ["Ana", "Sal"] { team.remove_person(person_named(team, name)) }
  office.saved = office.snapshot().with_fleet(team)
  for name in ["Kit", "Lou"] {
    add_person(edit team, name, Needs { memory: if name == "Kit" { 64 } else { 16 } }, none)
  }

  office.saved = office.snapshot().with_fleet(team)
  expect times(plan_of(office.saved)) == "8 13:30"
}

fn ready_at(plan: Plan, job: Job) -> Int {
  first = plan.awaited_by(job).map(it => plan.jobs[it].over_at)
  max(first else 0, plan.progress.start_of_rest(plan.fleet.workshop))
}

// Whether the job would fit that technician's day, beside these others.
fn fits(plan: Plan, job: Job, name: Str, start: Int, others: [Booking]) -> Bool {
  shop = plan.fleet.workshop
  who = shop.technicians.first_where(it => it.name == name) else return false
  (end, midnight) = (start + job.minutes(shop.timings), start - start % 1440)
  shop.is_open_on(start / 1440)
    and midnight + minute_of(who.from) <= start
    and end <= midnight + minute_of(who.to)
    and not others.any(it => it.technician == name and it.start < end and start < it.end)
}

// An undone set-up is the same job under another number, as after an earlier one is unticked.
fn booking_before(before: Plan, after: Plan, job: Job) -> Booking? {
  :set_up(person, model, _) = job else return before.jobs.get(job)
  if after.progress.done.has(job) { return before.jobs.get(job) }
  undone = before.timetable.slots.keys()
  before.jobs.get(
    undone.first_where(it => it.is_set_up_for(person) and it.is_set_up_of(model)) else job
  )
}

fn has_moved(before: Plan, after: Plan, job: Job) -> Bool {
  (was, now) = (booking_before(before, after, job) else return true, after.jobs[job])
  was.start != now.start or was.technician != now.technician
}

// The jobs that moved, though their time was ready and no done or unmoved job was in the way.
pub fn moved_for_nothing(before: Plan, after: Plan) -> List<Job> {
  fixed = after.jobs
    .filter((job, _) => not has_moved(before, after, job) or keeps_a_set_up(before, after, job))
    .values()
  after.timetable.slots.keys().filter(job => {
    was = booking_before(before, after, job) else return false
    has_moved(before, after, job)
      and was.start >= ready_at(after, job)
      and fits(after, job, was.technician, was.start, fixed)
  })
}

fn keeps_a_set_up(before: Plan, after: Plan, job: Job) -> Bool {
  :set_up(person, _, _) = job else return false
  before.jobs.any((other, was) => {
    other.is_set_up_for(person) and was.start == after.jobs[job].start
  })
}

// The jobs that moved or are new, and that some technician was free to start sooner.
pub fn later_than_need_be(before: Plan, after: Plan) -> List<Job> {
  after.timetable.slots.keys().filter(job => {
    if not has_moved(before, after, job) or keeps_a_set_up(before, after, job) { return false }
    others = after.jobs.filter((other, _) => other != job).values()
    (ready, booked) = (ready_at(after, job), after.jobs[job].start)
    after.fleet.workshop.technicians.any(who => {
      var starts: List<Int> = [ready]
      for it in others { starts.push(it.end) }
      for day in ready / 1440..=booked / 1440 { starts.push(day * 1440 + minute_of(who.from)) }
      starts.any(start => ready <= start < booked and fits(after, job, who.name, start, others))
    })
  })
}

type Slip = later(days: Int) | day_off | longer_handovers | longer_wipes

fn Rollout.slip(edit self, slip: Slip) {
  shop = copy @plan.fleet.workshop
  match slip {
    :later(days) => @record(recording.plan_rest_from(@plan, shop.date_of(days)))
    :day_off => @change(fleet => fleet.workshop.days_off.push(shop.date_of(1)))
    :longer_handovers =>
      @change(fleet => fleet.workshop.timings.hand_over = min(90, shop.timings.hand_over + 10))
    :longer_wipes =>
      @change(fleet => fleet.workshop.timings.wipe_run = min(1440, shop.timings.wipe_run + 60))
  }
}

test "when a busy rollout slips, only what must move does, and to the earliest free time" {
  set_time_limit(120s)
  seed = u32(each(0..40))
  var company = begin(match seed {
    0 => example_fleet(monday)
    _ if seed % 2 == 0 => varied_fleet(seed, 60)
    else => random_fleet(seed, 60)
  })

  company.tick_first(min(each(1, 25), company.plan.jobs.size))
  if company.plan.jobs.is_empty() { return }
  for slip in [Slip.later(1), :later(2), :later(3), :day_off, :longer_handovers, :longer_wipes] {
    var slipped = copy company
    slipped.slip(slip)
    expect moved_for_nothing(company.plan, slipped.plan) == []
    expect later_than_need_be(company.plan, slipped.plan) == []
  }
}
