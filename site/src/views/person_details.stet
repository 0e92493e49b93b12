// What the plan does for one person, with the buttons that promise them something or exclude them.
import icons { Icon }
import text_search
import widgets/combobox
import ../reports/outcomes
import ../reports/reasons
import ../reports/words
import ../rules/fit
import ../rules/fleet { Fleet }
import ../rules/ids { PersonId }
import ../rules/plan { Plan }
import ../rules/records { Source, Standing }
import ../state/planning
import ../state/saving
import ../state/stored
import ./comparison { Comparison }
import ./dialogs
import ./modal { Modal }

const max_suggestions = 100

fn decide(id: PersonId, standing: Standing) {
  dialogs.finish(fleet => fleet.set_standing(id, standing))
}

fn pin(plan: Plan, id: PersonId) {
  saving.edit_fleet_as_offered(plan, fleet => fleet.set_standing(id, :promised(plan.moves[id])))
  dialogs.close()
}

pub view PersonDetails(id: PersonId) {
  live planned: Source? = planning.shown_plan?.moves.get(id)

  person = stored.fleet.people.get(id) else return

  <Modal title={person.name}>
    if planning.shown_plan is some(plan) and plan.fleet.people.has(id) {
      <p class="verdict">{verdict(plan, id)}</p>
    }
    <Comparison fleet={stored.fleet} person={id} planned={@planned}/>
    if person.standing != :excluded { <PromisePicker id={id}/> }
    <div class="row">
      if person.standing.is_promise() {
        <span class="badge primary">
          <Icon name={icons.pin}/>{words.standing(stored.fleet, person.standing)}
        </span>
        <button on.click={decide(id, :open)}>"Release the promise"</button>
      } else if planning.shown_plan is some(plan) and plan.moves.has(id) {
        <button class="primary" on.click={pin(plan, id)}>
          <Icon name={icons.pin}/>"Pin this laptop"
        </button>
      }
      if person.standing == :excluded {
        <button class="primary" on.click={decide(id, :open)}>"Include again"</button>
      } else {
        <button class="end" on.click={decide(id, :excluded)}>
          <Icon name={icons.bell_off}/>"Exclude"
        </button>
      }
      <button on.click={dialogs.open(:person(id))}><Icon name={icons.pencil}/>"Edit"</button>
    </div>
  </Modal>
}

fn verdict(plan: Plan, id: PersonId) -> Text {
  standing = plan.fleet.people[id].standing
  if plan.moves.get(id) is some(source) and outcomes.handover_date(plan, id) is some(day) {
    verb = if plan.progress.handed.has(id) { "Got" } else { "Gets" }
    "{verb} {words.laptop_and_origin(plan.fleet, source)} on {words.short_date(day)}."
  } else if standing == :excluded {
    "Can't be disturbed, so the plan leaves them as they are."
  } else if standing.is_promise() {
    "The promise isn't kept. {reasons.why_nothing_for(plan, id)}"
  } else if fit.is_in_need(plan.fleet, id) {
    "Still waiting. {reasons.why_nothing_for(plan, id)}"
  } else {
    "Keeps their laptop, which meets their needs."
  }
}

data Choice { label: Text, standing: Standing }

view PromisePicker(id: PersonId) {
  var typed = ""
  live matches = choices_for(stored.fleet, id, @typed)

  <label>
    "Promise them a laptop"
    <combobox.Combobox
      placeholder="Search those that meet their needs"
      text={@typed}
      options={@matches}
      on.input={@typed = value}
      on.pick={decide(id, value.standing)}
    >
      view row(choice) { {choice.label} }
    </combobox.Combobox>
  </label>
}

fn choices_for(fleet: Fleet, person: PersonId, typed: Str) -> List<Choice> {
  sources =
    fleet.models.map((id, _) => Source.new(id)) + fleet.laptops.map((id, _) => Source.used(id))
  var choices: List<Choice> = [Choice { label: "any suitable laptop", standing: :promised_any }]
  for source in sources {
    if not can_be_promised(fleet, source, person) { continue }
    choices.push(Choice {
      label: words.laptop_and_origin(fleet, source),
      standing: :promised(source),
    })
  }

  choices.retain(choice => text_search.contains(choice.label, typed.trim()))
  choices.truncate(max_suggestions)
  choices
}

fn can_be_promised(fleet: Fleet, source: Source, person: PersonId) -> Bool {
  if not fit.suits(fleet, source, person) { return false }
  :used(id) = source else return true
  if not fit.can_be_reused(fleet, fleet.laptops[id]) or fit.promised_to(fleet, id) is not none {
    return false
  }

  holder = fleet.laptops[id].holder else return true
  holder != person and fleet.people[holder].standing != :excluded
}
