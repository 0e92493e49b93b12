import ./fixtures {
  add_spare, laptop_tagged, model_named, person_named, set_wiped, two_model_office, with_memory,
}
import ./records { Year }

const team = two_model_office(2000)
const eve = person_named(team, "Eve")
const ana = person_named(team, "Ana")
const sal = person_named(team, "Sal")
const eves = laptop_tagged(team, "Eve-1")
const anas = laptop_tagged(team, "Ana-1")
const sals = laptop_tagged(team, "Sal-1")
const big_model = model_named(team, "Big")
const big = Source.new(big_model)

// Eve gets a Big, and Sal gets hers.
const moves: Moves = Map.of_pairs([(eve, big), (sal, :used(eves))])

// Eve's handover ends at 10:15. If her laptop's wipe starts then, it's over at 13:30.
fn booked(wipe_at: Int = 10 * 60 + 15, second_handover_at: Int = 13 * 60 + 30) -> Timetable {
  var timetable = Timetable(team.workshop)
  _ = timetable.book(:wipe(eves), wipe_at)
  _ = timetable.book(:set_up(eve, big_model, 1), 0)
  _ = timetable.book(:hand_over(eve), 0)
  handover = timetable.book(:hand_over(sal), second_handover_at)
  _ = timetable.book(:wipe(sals), handover.end)
  timetable
}

fn moves_with(person: PersonId, source: Source) -> Moves {
  var changed = moves
  changed[person] = source
  changed
}

test "a proposal that only just keeps the rules is approved" {
  plan = approve(team, moves, booked())
  expect plan.cost() == 2000
  expect [eves, anas, sals].map(id => plan.fate(id)) == [:owned(sal), :owned(ana), :retired]
}

test "a handover can't be a minute early" {
  expect approve(team, moves, booked(second_handover_at: 13 * 60 + 29)) fails :not_ready
}

test "a laptop can't be wiped before its holder has another" {
  expect approve(team, moves, booked(wipe_at: 0)) fails :taken_early
}

test "the budget can't be a cent short" {
  expect approve(two_model_office(1999.99), moves, booked()) fails :over_budget
}

test "a laptop has to suit its recipient, and can have only one" {
  expect approve(team, moves_with(ana, :used(sals)), booked()) fails :unsuitable
  expect approve(team, moves_with(ana, :used(eves)), booked()) fails :given_twice
}

test "a laptop that has reached its retirement age isn't passed on" {
  var strict = team
  strict.policy.retire_age = 3
  expect approve(strict, moves, booked()) fails :worn_out
}

test "exclusions and promises are respected" {
  var decided = team
  decided.set_standing(sal, each(:excluded, :promised(big)))
  expect approve(decided, moves, booked()) fails :against_wishes
}

test "a laptop that's promised to one person can't go to another" {
  var decided = team
  decided.set_standing(ana, :promised(:used(eves)))
  expect approve(decided, moves, booked()) fails :promised_to_another
}

test "a promised laptop can go to its person, and a promised model to anyone" {
  var decided = team
  decided.set_standing(sal, :promised(:used(eves)))
  decided.set_standing(ana, :promised(big))
  expect approve(decided, moves, booked()) succeeds
}

fn booked_with(jobs: [Job]) -> Timetable {
  var timetable = booked()
  for job in jobs { _ = timetable.book(job, 0) }

  timetable
}

// Eve's set-up and handover are done, and so is the wipe of her laptop.
fn begun() -> Progress {
  jobs = approve(team, moves, booked()).jobs
  Progress {
    bought: [
      Bought { model: big_model, price: 2000, person: eve, set_ups: [:set_up(eve, big_model, 1)] },
    ],
    done: jobs.filter((_, booking) => booking.start < 11 * 60),
    handed: Map.of_pairs([(eve, big)]),
  }
}

fn the_rest(shop: Fleet = team, handover_at: Int = 13 * 60 + 30) -> Timetable {
  var timetable = Timetable(shop.workshop)
  handover = timetable.book(:hand_over(sal), handover_at)
  _ = timetable.book(:wipe(sals), handover.end)
  timetable
}

test "a plan has the done jobs as they were, and can't book them again or take a laptop back" {
  expect approve(team, moves, the_rest(), progress: begun()).jobs
    == approve(team, moves, booked()).jobs
  expect approve(team, moves, booked(), progress: begun()) fails :redone
  expect approve(team, Map(), Timetable(team.workshop), progress: begun()) fails :redone
}

test "a done wipe keeps its finishing time, however short wipes are now" {
  var hurried = team
  hurried.workshop.timings.wipe_run = 0
  expect approve(hurried, moves, the_rest(shop: hurried), progress: begun()) succeeds
  early = the_rest(shop: hurried, handover_at: 13 * 60 + 29)
  expect approve(hurried, moves, early, progress: begun()) fails :not_ready
}

test "a job can't be done while what it waits for isn't" {
  var progress = begun(), timetable = the_rest()
  progress.done.swap_remove(:set_up(eve, big_model, 1))
  _ = timetable.book(:set_up(eve, big_model, 1), 0)
  expect approve(team, moves, timetable, progress: progress) fails :out_of_turn
}

test "a handover can't rest on a set-up whose laptop has been set up for someone else since" {
  var progress = begun()
  progress.bought[0].set_ups.push(:set_up(ana, big_model, 1))
  progress.done[:set_up(ana, big_model, 1)] = Booking {
    technician: "Lee",
    start: 0,
    end: 1,
    over_at: 1,
  }

  expect approve(team, moves, the_rest(), progress: progress) fails :out_of_turn
}

test "the rest can't be before its date, or at the same time as a done job" {
  later = Progress { ..begun(), rest_from: team.workshop.date_of(1) }
  expect approve(team, moves, the_rest(), progress: later) fails :bad_time
  expect approve(team, moves, the_rest(handover_at: 24 * 60), progress: later) succeeds
  expect approve(
    team,
    moves,
    the_rest(handover_at: 10 * 60 + 29),
    progress: begun(),
  ) fails :bad_time
}

test "no work can be booked for someone who is excluded" {
  var decided = team
  decided.set_standing(ana, :excluded)
  expect approve(decided, moves, booked()) succeeds
  expect approve(decided, moves, booked_with([
    :set_up(ana, big_model, 1),
    :hand_over(ana),
  ])) fails :needless_job
}

test "every job has to be one that a move calls for" {
  var stocked = team
  add_spare(edit stocked, "Spare", with_memory(8))
  job: Job = each(
    :set_up(ana, big_model, 1),
    :hand_over(ana),
    :set_up(sal, big_model, 1),
    :set_up(eve, big_model, 2),
    :set_up(eve, model_named(team, "Small"), 1),
    :wipe(laptop_tagged(stocked, "Spare")),
    :hand_over(PersonId(99)),
    :wipe(LaptopId(99)),
  )
  expect approve(stocked, moves, booked_with([job])) fails :needless_job
}

fn breach_with_spare(is_marked: Bool, has_wipe: Bool) -> Breach? {
  var stocked = team, timetable = Timetable(team.workshop)
  add_spare(edit stocked, "Spare", with_memory(8))
  set_wiped(edit stocked, "Spare", is_marked) catch _ { panic("it's in stock") }
  spare = laptop_tagged(stocked, "Spare")
  if has_wipe { _ = timetable.book(:wipe(spare), 0) }
  handover = timetable.book(:hand_over(sal), 13 * 60)
  _ = timetable.book(:wipe(sals), handover.end)
  _ = approve(stocked, Map.of_pairs([(sal, Source.used(spare))]), timetable) catch breach {
    return breach
  }

  none
}

// A laptop from stock is wiped just when it isn't marked.
test breach_with_spare {
  false, true  => none
  false, false => :not_ready
  true, true   => :needless_job
  true, false  => none
}

// Sal's laptop is handed in, and nobody gets it. The rollout is in 2027, and six years is too old.
fn fate_of_sals(year: Year, is_faulty: Bool) -> Fate {
  var changed = team
  changed.save_laptop(sals, Laptop { ..team.laptops[sals], year, is_faulty })
  approve(changed, moves, booked()).fate(sals)
}

test fate_of_sals {
  2021, false => :retired
  2022, false => :in_stock
  2022, true  => :retired
  2999, false => :in_stock
}

test "a worn-out laptop stays where it is unless it's handed in" {
  var changed = team
  holder: PersonId? = each(some(ana), none)
  changed.save_laptop(anas, Laptop { ..team.laptops[anas], year: 1999, is_faulty: true, holder })
  expect approve(changed, moves, booked()).fate(anas)
    == if holder is none { :in_stock } else { :owned(ana) }
}
