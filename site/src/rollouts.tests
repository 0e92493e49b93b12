// A document and its plan, taken through the same steps as on the page.
import ./document { Document }
import ./files/sheet { read_sheet }
import ./proposal { Proposal, plan_for }
import ./rules/fleet { Fleet }
import ./rules/plan { Plan }
import ./rules/progress { Progress }
import ./rules/recording
import ./rules/refusals { Refusal }
import ./rules/timetable { Job }
import ./snapshot { Snapshot }

pub data Rollout { saved: Document, plan: Plan }

pub fn begin(fleet: Fleet) -> Rollout {
  saved = Document { fleet }
  Rollout { plan: plan_of(saved), saved }
}

pub fn plan_of(saved: Document) -> Plan {
  plan_for(saved) catch _ { panic("no technician has time") }
}

pub fn Rollout.snapshot(self) -> Snapshot {
  shown = Proposal {
    plan: @plan,
    keeps_last_moves: @saved.keeps_last_moves,
    helped_without_chains: 0,
  }

  Snapshot(@saved, shown)
}

pub fn Rollout.save(edit self, take next: Document) {
  self = Rollout { plan: plan_of(next), saved: next }
}

pub fn Rollout.change(edit self, make_edit: fn(edit Fleet) fails Refusal) {
  @save(@snapshot().with_edit(make_edit))
}

pub fn Rollout.record(edit self, progress: Progress) { @save(@snapshot().with_step(_ => progress)) }

pub fn Rollout.replace_everyone(edit self, sheet: Str) {
  @save(@snapshot().with_import(read_sheet(sheet).rows, true))
}

pub fn Rollout.tick_first(edit self, count: Size) {
  for job in jobs_by_time(@plan)[..count] { @record(recording.tick(@plan, job)) }
}

pub fn jobs_by_time(plan: Plan) -> List<Job> {
  plan.jobs.keys().sorted_by(job => plan.jobs[job].start)
}
