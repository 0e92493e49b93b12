// The document, which is saved in the browser, and the plan that follows it.
import calls
import locale
import storage
import worker
import ./document { Document }
import ./example { example_fleet }
import ./planner/planner
import ./rules/fleet { Fleet, Refusal }
import ./rules/plan { Plan }
import ./rules/workshop { StartDate }

pub data Proposal { plan: Plan, helped_without_chains: Int }
pub type Answer = pending | ready(Proposal) | no_time(minutes: Int)

var first_visit = Document { fleet: example_fleet(next_monday()), is_example: true }
live store = storage.slot("hand-me-downs", @first_visit)

pub live current = @store.value.fleet

// While a new plan is being made, this is still the last one, with the fleet that it was made for.
pub var answer = Answer.pending
pub var is_planning = true

pub live latest: Plan? = if @answer is :ready(proposal) { proposal.plan } else { none }

fn next_monday() -> StartDate {
  monday = locale.local_date(Clock.now())?.monday().plus_days(7) else panic("the clock is wrong")
  StartDate(monday)
}

task replan {
  restart on @store.value

  @is_planning = true
  saved = copy @store.value
  @answer = (await worker.run(() => propose(saved))) else propose(saved)
  @is_planning = false
}

fn propose(saved: Document) -> Answer {
  made = planner.make_plan(saved.fleet, last_moves: saved.last_moves) catch refusal {
    return :no_time(refusal.minutes)
  }

  :ready(Proposal {
    plan: made,
    helped_without_chains: planner.count_helped_without_chains(saved.fleet),
  })
}

// If the change is refused, nothing is saved, and the form that asked for it shows why.
pub fn change(make_change: pure fn(edit Fleet) fails Refusal) {
  @store.read_again()
  var changed = @current
  make_change(edit changed) catch refusal { fail calls.invalid(refusal.message()) }
  if changed == @current { return }
  last_moves = @latest?.moves else @store.value.last_moves
  @store.set(Document { ..@store.value, fleet: changed, last_moves })
}
