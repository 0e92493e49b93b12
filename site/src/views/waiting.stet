// The people whom the plan has nothing for, and why.
import avatar { Avatar }
import ../reports/outcomes
import ../reports/reasons
import ../rules/plan { Plan }
import ./dialogs

pub view WaitingList(plan: Plan) {
  live waiting = plan.fleet.people.keys().filter(id => outcomes.outcome_of(plan, id) == :waiting)

  if @waiting.is_empty() { return }
  <section id="waiting" class="stack">
    <h2>"{@waiting.size} still waiting"</h2>
    <div class="waiting">
      for id in @waiting key id {
        person = plan.fleet.people[id]
        <button
          class="plain waiter is-waiting"
          aria-label="Open {person.name}"
          on.click={dialogs.open(:details(id))}
        >
          <Avatar name={person.name}/>
          <span class="who">
            <b>{person.name}</b>
            <span class="muted">{plan.fleet.roles[person.role].name}</span>
            if person.is_urgent { <span class="badge danger">"Urgent"</span> }
          </span>
          <span class="complaints">{reasons.complaints(plan.fleet, id).join(" · ")}</span>
          <small>{reasons.why_nothing_for(plan, id)}</small>
        </button>
      }
    </div>
  </section>
}
