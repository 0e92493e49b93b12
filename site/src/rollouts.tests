// A document and its plan, taken through the same steps as on the page.
import ./document { Document }
import ./files/import_form { after_import }
import ./planner/planner { make_plan }
import ./rules/fleet { Fleet, Refusal }
import ./rules/plan { Plan }
import ./rules/progress { Progress }
import ./rules/recording
import ./rules/timetable { Job }

pub data Rollout { saved: Document, plan: Plan }

pub fn begin(fleet: Fleet) -> Rollout {
  saved = Document { fleet }
  Rollout { plan: plan_of(saved), saved }
}

pub fn plan_of(saved: Document) -> Plan {
  make_plan(saved.fleet, last_moves: saved.last_moves, progress: saved.so_far()) catch _ {
    panic("no technician has time")
  }
}

pub fn Rollout.change(edit self, make_change: fn(edit Fleet) fails Refusal) {
  var fleet = copy @saved.fleet
  make_change(edit fleet)
  @saved.set_fleet(fleet, @plan)
  @plan = plan_of(@saved)
}

pub fn Rollout.record(edit self, progress: Progress) {
  @saved.set_progress(progress, @plan)
  @plan = plan_of(@saved)
}

pub fn Rollout.replace_everyone(edit self, sheet: Str) {
  @saved = after_import(@saved, @plan, sheet, true)
  @plan = plan_of(@saved)
}

pub fn Rollout.tick_first(edit self, count: Size) {
  for job in jobs_by_time(@plan)[..count] { @record(recording.tick(@plan, job)) }
}

pub fn jobs_by_time(plan: Plan) -> List<Job> {
  plan.jobs.keys().sorted_by(job => plan.jobs[job].start)
}
