// The promises and exclusions that shape the plan, and a warning for each promise that isn't kept.
import icons { Icon }
import ../reports/reasons
import ../reports/words
import ../rules/ids { PersonId }
import ../rules/plan { Plan }
import ../state/saving
import ../state/stored

fn release(people: [PersonId]) {
  saving.edit_fleet(fleet => for id in people { fleet.set_standing(id, :open) })
}

pub view UnkeptPromises(plan: Plan) {
  for id in reasons.unkept_promises(plan) key id {
    person = plan.fleet.people[id]
    <div class="alert danger notice" role="alert">
      <p>
        <b>"The promise to {person.name} isn't kept. "</b>
        "{words.standing(plan.fleet, person.standing)}. {reasons.why_nothing_for(plan, id)}"
      </p>
      <button
        class="small"
        aria-label="Release the promise to {person.name}"
        on.click={saving.edit_fleet_as_offered(plan, fleet => fleet.set_standing(id, :open))}
      >
        "Release"
      </button>
    </div>
  }
}

pub view Decisions() {
  live decided = stored.fleet.people.filter((_, person) => person.standing != :open)

  if @decided.is_empty() { return }
  <section class="decisions" aria-label="Promises and exclusions" tabindex="-1">
    for id, person in @decided key id {
      <span class="decision">
        <Icon name={if person.standing == :excluded { icons.bell_off } else { icons.pin }}/>
        <b>{person.name}</b>
        <span class="muted">{words.standing(stored.fleet, person.standing)}</span>
        <button
          class="ghost icon small"
          aria-label="Clear for {person.name}"
          on.click={release([id])}
        >
          <Icon name={icons.x}/>
        </button>
      </span>
    }
    if @decided.size > 1 {
      <button class="link" on.click={release(@decided.keys())}>"Clear all"</button>
    }
  </section>
}
