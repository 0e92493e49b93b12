// The people, with what they have and what the plan gives them.
import fields
import icons { Icon }
import extra/data_table { DataTable, column }
import ../reports/outcomes { Outcome }
import ../reports/reasons
import ../reports/words
import ../rules/fleet { Fleet }
import ../rules/ids { PersonId, RoleId }
import ../rules/plan { Plan }
import ../rules/records { Person }
import ../rules/workshop { Name }
import ../state/planning
import ../state/stored
import ../views/dialogs
import ../views/modal { FormModal }
import ./parts { AddButton, FormButtons, Heading, ImportButton, RowLink }

data Row {
  id: Int,
  name: Text,
  is_urgent: Bool,
  is_promised: Bool,
  role: Text,
  has: Text,
  complaints: Text,
  outcome: Outcome? = none,
  gets: Text = "",
}

Row is fields.Fields

fn row_for(fleet: Fleet, latest: Plan?, id: PersonId, person: Person) -> Row {
  var row = Row {
    id: Int(id),
    name: person.name,
    is_urgent: person.is_urgent,
    is_promised: person.standing.is_promise(),
    role: fleet.roles[person.role].name,
    has: fleet.laptop_of(id).map(own => words.laptop_name(fleet, :used(own))) else "",
    complaints: reasons.complaints(fleet, id).join(" · "),
  }

  if latest is some(made) and made.fleet.people.has(id) {
    row.outcome = outcomes.outcome_of(made, id)
    row.gets = made.moves.get(id).map(source => words.laptop_name(made.fleet, source)) else ""
  }

  row
}

const outcome_options =
  Outcome.all.map(it => data_table.FilterOption { value: it.name, label: it.label })

pub view PeopleScreen() {
  live rows =
    stored.fleet.people.map((id, person) => row_for(stored.fleet, planning.shown_plan, id, person))
  live columns = [
    column("name", "Person"),
    column("role", "Works as", filter: true),
    column("has", "Has"),
    column("complaints", "What's wrong", cell_class: "wrap"),
    column("outcome", "Plan", options: outcome_options),
    column("gets", "Gets"),
  ]
  live table = data_table.table(@rows, row => "{row.id}", @columns, default_sort: "name")

  <Heading
    title="People"
    about="Choose someone to edit them, promise them a laptop or exclude them."
  >
    <ImportButton/>
    if stored.fleet.roles.is_empty() {
      <AddButton label="Add a role first" on.click={dialogs.open(:role(none))}/>
    } else {
      <AddButton label="Add a person" on.click={dialogs.open(:person(none))}/>
    }
  </Heading>
  <div class="card">
    <DataTable table={@table} label="All the people" empty="There's nobody here yet.">
      view cell(row, field) {
        match field {
          "name" => <span class="name-cell">
            <RowLink label={row.name} subject={:details(PersonId(row.id))}/>
            if row.is_urgent { <span class="badge danger">"Urgent"</span> }
            if row.is_promised {
              <span class="badge primary"><Icon name={icons.pin}/>"Promised"</span>
            }
          </span>
          "outcome" => if row.outcome is some(outcome) {
            <b class="toned is-{outcome.name}">{outcome.label}</b>
          }
          "complaints" => <span class="muted">{row.complaints}</span>
          else => "{@table.cell_text(row, field)}"
        }
      }
    </DataTable>
  </div>
}

pub view PersonForm(id: PersonId?) {
  live saved: Person? = if id is some(known) { stored.fleet.people.get(known) } else { none }

  fn save(name: Name, role: RoleId, is_urgent: Bool) {
    before = @saved else Person { name, role }
    person = Person { ..before, name: name.trim(), role, is_urgent }
    dialogs.finish(fleet => fleet.save_person(id, person))
  }

  <FormModal title={if id is none { "New person" } else { "Edit person" }}>
    <form class="fields" on.submit={save(form)}>
      <label>"Name" <input name="name" autofocus value={@saved?.name else ""}/></label>
      <label>
        "Role"
        <select name="role" value={@saved?.role}>
          <option value="">"Choose a role"</option>
          for role_id, role in stored.fleet.roles key role_id {
            <option value="{Int(role_id)}">{role.name}</option>
          }
        </select>
      </label>
      <label class="whole-row">
        <input type="checkbox" name="is_urgent" checked={@saved?.is_urgent else false}/>
        "Urgent: help them before others"
      </label>
      <FormButtons
        can_remove={id is not none}
        on.remove={dialogs.finish(fleet => fleet.remove_person(id else return))}
      />
    </form>
  </FormModal>
}
