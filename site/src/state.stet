// The document, which is saved in the browser, and the plan that follows it.
import calls
import locale
import storage
import worker
import extra/undo { History }
import widgets/dialog
import widgets/toasts
import ./document { Document }
import ./example { example_fleet }
import ./planner/planner
import ./reports/difference { describe_difference }
import ./rules/fleet { Fleet, Refusal }
import ./rules/plan { Moves, Plan }
import ./rules/progress { Progress }
import ./rules/records { Budget }
import ./rules/workshop { StartDate }
import ./snapshot { Snapshot }

const storage_key = "hand-me-downs"

pub data Proposal { plan: Plan, helped_without_chains: Int }
pub type Answer = pending | ready(Proposal) | no_time(minutes: Int)

var first_visit = Document { fleet: example_fleet(next_monday()), is_example: true }
var history = History<Document>.new(max_steps: 100)

// What was saved and shown before a date that's still being chosen. It isn't in the history yet.
var before_choosing: Snapshot? = none

// Undo would erase what another tab has done, so that tab's change ends the history.
live store = storage.slot(storage_key, @first_visit, on.outside_change: end_history())

// The slot moves a text that it can't read to this key, when it next saves.
live set_aside = storage.slot("{storage_key}.unread", "", from_text: as_text, to_text: as_saved)

pub live whole = @store.value
pub live is_unreadable = @store.is_unreadable
pub live has_unread_work = @store.is_unreadable or @set_aside.found is not none
pub live current = @store.value.fleet
pub live is_example = @store.value.is_example
pub live has_unchecked_leftovers = @store.value.leftovers_notice == :shown
pub live can_undo = @history.can_undo() or @before_choosing is not none
pub live can_redo = @history.can_redo()

// While a new plan is being made, this is still the last one, with the fleet that it was made for.
pub var answer = Answer.pending
pub var is_planning = true

pub live latest: Plan? = if @answer is :ready(proposal) { proposal.plan } else { none }
pub live is_outdated = @latest is not some(plan) or not @whole.is_planned_by(plan)

fn end_history() {
  @history.clear()
  @before_choosing = none
}

fn as_text(saved: Str) -> Text? { saved }

fn as_saved(text: Text) -> Text { text }

pub fn unread_work() -> Text? {
  if @store.is_unreadable { Storage.get(:local, storage_key) } else { @set_aside.found }
}

pub fn next_monday() -> StartDate {
  monday = locale.local_date(Clock.now())?.monday().plus_days(7) else panic("the clock is wrong")
  StartDate(monday)
}

task replan {
  restart on @store.value

  saved = copy @store.value

  // After a step of progress the plan is already up, and only the comparison is still to work out.
  @is_planning = @is_outdated or not saved.so_far().is_settled or @latest?.moves != saved.last_moves
  if @latest is some(last) and mixes_up_people(last.fleet, saved.fleet) { @answer = :pending }
  fresh = (await worker.run(() => propose(saved))) else propose(saved)
  if @latest is some(before) and fresh is :ready(after) {
    if describe_difference(before, after.plan) is some(text) { toasts.show(text) }
  }

  @answer = fresh
  @is_planning = false
}

// Undo, or another tab, can bring in a fleet whose ids mean other people. The last plan would then
// be shown as theirs.
fn mixes_up_people(before: Fleet, after: Fleet) -> Bool {
  before.people.any((id, person) => after.people.get(id) is some(now) and now.name != person.name)
}

fn propose(saved: Document) -> Answer {
  made = planner.make_plan(
    saved.fleet,
    last_moves: saved.last_moves,
    progress: saved.so_far(),
  ) catch refusal {
    return :no_time(refusal.minutes)
  }

  :ready(Proposal {
    plan: made,
    helped_without_chains: planner.count_helped_without_chains(saved.fleet, bought: made.bought),
  })
}

// Whatever is saved has to start from this, since a tab may have missed another's change.
fn newest() -> Document {
  @store.read_again()
  @store.value
}

pub fn snapshot() -> Snapshot { Snapshot(newest(), @latest) }

// If the change is refused, nothing is saved, and the form that asked for it shows why.
pub fn change_document(make_next: fn(Snapshot) -> Document fails Refusal) {
  next = make_next(snapshot()) catch refusal { fail calls.invalid(refusal.message()) }
  if next != @store.value { save(next) }
}

pub fn change(make_edit: fn(edit Fleet) fails Refusal) {
  change_document(now => now.with_edit(make_edit))
}

// For a change that a plan offers. The last plan stays up while the next is made, and acting on it
// could undo an exclusion, or promise a laptop whose id now means another.
pub fn change_if_current(offered_by: Plan, make_edit: fn(edit Fleet) fails Refusal) {
  change_document(now => {
    if now.plan != offered_by { fail Refusal.outdated }
    now.with_edit(make_edit)
  })
}

// A step of progress needs no search, so its plan is shown at once, and the next step needn't wait.
pub fn record(step: fn(Plan) -> Progress fails Refusal) {
  change_document(now => now.with_step(step))
  show_at_once(@latest?.moves else return)
}

fn show_at_once(moves: Moves) {
  if edit @answer is :ready(proposal)
      and planner.carry_on(@current, moves, @whole.so_far()) is some(next) {
    proposal.plan = next
  }
}

// Until `finish_choosing`, each of these starts again from what was saved and shown before the
// first. So only the last one counts, and if it's refused, none does.
pub fn choose(chosen: StartDate?, make_next: fn(Snapshot, StartDate) -> Document fails Refusal) {
  now = snapshot()
  before = @before_choosing.take() else now
  day = chosen else return put_in_force(before.document)
  next = make_next(before, day) catch refusal {
    put_in_force(before.document)
    fail refusal
  }

  if next != before.document { @before_choosing = before }
  put_in_force(next)
}

fn put_in_force(next: Document) {
  if next == @store.value { return }
  @store.set(next)
  if next.so_far().is_settled { show_at_once(next.last_moves) }
}

pub fn finish_choosing() {
  if @before_choosing.take() is some(before) { @history.record(before.document) }
}

pub fn set_budget(budget: Budget) { change(fleet => fleet.policy.budget = budget) }

pub fn dismiss_leftovers_notice() { change_document(now => now.with_notice_dismissed()) }

// The one way to bring in another document. If that would replace someone's work, it asks first,
// and returns false if they decline. `make_next` is given what's saved once they have answered,
// since another tab may have changed it meanwhile.
pub fn switch_to<Failure>(
  make_next: fn(Snapshot) -> Document fails Failure,
  question: Str = "Replace the fleet that's here?",
  detail: Str = "Undo can bring it back, but only until this tab is closed or reloaded.",
) -> Bool {
  @store.read_again()
  if @store.found is not none {
    is_sure =
      await dialog.confirm(question, detail: detail, accept: "Replace", is_destructive: true)
    if not is_sure { return false }
  }

  next = make_next(snapshot())
  if next != @store.value {
    // The last plan goes at once, since its ids mean other people in another document.
    @answer = :pending
    save(next)
  }

  true
}

fn save(next: Document) {
  finish_choosing()
  @history.record(@store.value)
  @store.set(next)
}

pub fn go_back() {
  finish_choosing()
  var saved = newest()
  if @history.undo(edit saved) { @store.set(saved) }
}

pub fn go_forward() {
  finish_choosing()
  var saved = newest()
  if @history.redo(edit saved) { @store.set(saved) }
}
