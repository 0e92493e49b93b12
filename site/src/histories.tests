// Takes random fleets through random ticks, purchases and edits, and checks the rules for a rollout
// that has begun after each step. histories/ has the generator of those steps, and the model that
// checks them.
import json
import messages
import ./document { read_copy }
import ./histories/generator { Generator, Step }
import ./histories/model { Bench, expect_to_follow, is_in_turn, must_be_refused }
import ./reports/reasons { unkept_promises, why_nothing_for }
import ./reports/rehearsal { carry_out }
import ./rollouts { Rollout, begin, plan_of }
import ./rules/recording

pub fn after_history(
  seed: u32,
  people: Size,
  length: Int,
  has_marks: Bool = false,
  has_dropouts: Bool = false,
) -> Rollout {
  var steps = Generator(seed, people, has_marks, has_dropouts)
  var rollout = begin(steps.first_fleet), bench = Bench {}
  for _ in 0..length {
    (before, tickable) = (copy rollout.plan, recording.tickable(rollout.plan))
    for job, _ in before.jobs { expect tickable.has(job) == is_in_turn(before, bench, job) }

    step = steps.next_step(before)
    take_step(edit rollout, step)
    expect_to_follow(before, step, rollout.plan)
    bench.follow(before, rollout.plan)
    carry_out(rollout.plan)
  }

  expect read_copy(json.encode(rollout.saved)).map(opened => plan_of(opened)) == rollout.plan
  rollout
}

fn take_step(edit rollout: Rollout, step: Step) {
  plan = copy rollout.plan
  match step {
    :tick(job) => rollout.record(recording.tick(plan, job))
    :untick(job) => rollout.record(recording.untick(plan, job))
    :buy => rollout.record(recording.mark_as_bought(plan))
    :postpone(day) => rollout.record(recording.plan_rest_from(plan, day))
    :rebook => rollout.record(recording.rebook_rest(plan))
    :edit_fleet(fleet) | :mark(fleet) => {
      is_refused = {
        rollout.change(it => it = copy fleet)
        false
      } catch _ {
        true
      }

      expect is_refused == must_be_refused(plan, fleet)
    }
    :reimport(sheet) => rollout.replace_everyone(sheet)
    :nothing => {}
  }
}

test "no history changes what's done or paid, or breaks a rule" (seed: u32) {
  set_time_limit(5m)
  _ = after_history(seed, 3 + seed % 12, 40)
}

test "no history in which laptops are marked as wiped, and unmarked, breaks a rule" (seed: u32) {
  set_time_limit(5m)
  _ = after_history(seed, 3 + seed % 12, 40, has_marks: true)
}

test "histories with marks hand out laptops with no wipe, and mark others after their wipe" {
  set_time_limit(120s)
  ends = List.filled_by(60, seed => after_history(u32(seed), 10, 40, has_marks: true).plan)
  expect ends.count(plan => plan.progress.handed.any((_, source) => {
    source is :used(id) and not plan.jobs.has(:wipe(id))
  })) >= 10

  expect ends.count(plan => plan.progress.done.any((job, _) => {
    job is :wipe(id) and plan.fleet.laptops[id].is_wiped
  })) >= 10
}

test "after any history, each unkept promise has a reason" (seed: u32)
    with Intl = messages.English {} {
  set_time_limit(5m)
  plan = after_history(seed, 10, 20).plan
  for id in unkept_promises(plan) { expect not why_nothing_for(plan, id).is_empty() }
}

// In this one, holding a wipe's time pushed another chain's job onto the only time at which the
// handover before that wipe could be done.
test "an appointment isn't lost to the way that it was held" { _ = after_history(101529, 12, 50) }

test "choosing the first day again doesn't start a new search" { _ = after_history(101599, 22, 50) }

test "marking a laptop doesn't start a new search" {
  _ = after_history(5031, 14, 50, has_marks: true)
}

test "histories have spares, set-ups that no longer count, and technicians who have gone" {
  set_time_limit(120s)
  ends = List.filled_by(60, seed => after_history(u32(seed), 10, 40).plan)
  expect ends.count(plan => plan.bought.any(laptop => laptop.person is none)) >= 5
  expect ends.count(plan => plan.progress.done.any((job, _) => {
    job is :set_up(person, model, _) and plan.moves.get(person) != some(:new(model))
  })) >= 3

  expect ends.count(plan => plan.progress.done.any((_, done) => {
    not plan.fleet.workshop.technicians.any(it => it.name == done.technician)
  })) >= 5
}

test "no history in which people drop out after their set-up, and come back, breaks a rule" (
  seed: u32,
) {
  set_time_limit(5m)
  _ = after_history(seed, 3 + seed % 8, 60, has_dropouts: true)
}

test "a fresh set-up keeps its time under another number, and may be over before the first is" {
  _ = after_history(1900546, 5, 60, has_dropouts: true)
  _ = after_history(3340, 3, 80, has_marks: true, has_dropouts: true)
}

test "histories with dropouts set laptops up again for the same person" {
  set_time_limit(120s)
  ends = List.filled_by(60, seed => after_history(u32(seed), 6, 60, has_dropouts: true).plan)
  expect ends.count(plan => plan.progress.done.any((job, _) => job is :set_up(_, _, 2))) >= 5
}
