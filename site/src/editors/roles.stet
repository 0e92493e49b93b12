// The roles, and what each needs.
import fields
import extra/data_table { DataTable, column }
import ../reports/words
import ../rules/fit
import ../rules/fleet { Fleet }
import ../rules/ids { RoleId }
import ../rules/records { Role }
import ../rules/specs { Aspect, Needs }
import ../state/stored
import ../views/dialogs
import ../views/modal { FormModal }
import ./parts { AddButton, FormButtons, Heading, ProcessorOptions, RowLink, SystemOptions }

data Row { id: Int, name: Text, needs: Text, people: Int, in_need: Int }
Row is fields.Fields

fn rows_of(fleet: Fleet) -> List<Row> {
  fleet.roles.map((id, role) => {
    members = fleet.people.filter((_, person) => person.role == id)
    in_need = members.count((person, _) => fit.is_in_need(fleet, person))
    Row {
      id: Int(id),
      name: role.name,
      needs: needs_line(role.needs),
      people: members.size,
      in_need,
    }
  })
}

fn needs_line(needs: Needs) -> Text {
  asked = Aspect.all.filter_map(aspect => {
    least = try words.need(needs, aspect)
    match aspect {
      :condition => none
      :processor | :memory | :storage => "{least} {aspect.name}"
      :age => "{least} old"
      :system | :graphics | :weight => least
    }
  })

  if asked.is_empty() { "Any laptop that works" } else { asked.join(" · ") }
}

pub view RolesScreen() {
  live columns = [
    column("name", "Role"),
    column("needs", "Needs at least", sortable: false, cell_class: "wrap"),
    column("people", "Headcount"),
    column("in_need", "In need"),
  ]
  live table = data_table.table(rows_of(stored.fleet), row => "{row.id}", @columns)

  <Heading
    title="Roles and their needs"
    about="Someone needs a better laptop when theirs falls short of their role's needs in any way."
  >
    <AddButton label="Add a role" on.click={dialogs.open(:role(none))}/>
  </Heading>
  <div class="card">
    <DataTable table={@table} label="Roles and their needs" empty="There are no roles yet.">
      view cell(row, field) {
        match field {
          "name" => <RowLink label={row.name} subject={:role(RoleId(row.id))}/>
          else => "{@table.cell_text(row, field)}"
        }
      }
    </DataTable>
  </div>
}

pub view RoleForm(id: RoleId?) {
  live saved: Role? = if id is some(known) { stored.fleet.roles.get(known) } else { none }

  fn save(role: Role) {
    dialogs.finish(fleet => fleet.save_role(id, Role { ..role, name: role.name.trim() }))
  }

  <FormModal title={if id is none { "New role" } else { "Edit role" }}>
    <form class="fields" on.submit={save(form)}>
      <label>"Name" <input name="name" autofocus value={@saved?.name else ""}/></label>
      <NeedsFields initial={@saved?.needs else Needs { memory: 8, storage: 256 }}/>
      <FormButtons
        can_remove={id is not none}
        on.remove={dialogs.finish(fleet => fleet.remove_role(id else return))}
      />
    </form>
  </FormModal>
}

view NeedsFields(initial: Needs) {
  <label>
    "Oldest allowed (years)"
    <input name="needs.max_age" inputmode="numeric" placeholder="Any age" value={initial.max_age}/>
  </label>
  <label>
    "System"
    <select name="needs.system" value={initial.system}>
      <option value="">"Any"</option><SystemOptions/>
    </select>
  </label>
  <label>
    "Slowest processor"
    <select name="needs.processor" value={initial.processor}><ProcessorOptions/></select>
  </label>
  <label>
    "Least memory (GB)" <input name="needs.memory" inputmode="numeric" value={initial.memory}/>
  </label>
  <label>
    "Least storage (GB)" <input name="needs.storage" inputmode="numeric" value={initial.storage}/>
  </label>
  <label>
    <input type="checkbox" name="needs.has_graphics" checked={initial.has_graphics}/>
    "Needs a graphics card"
  </label>
  <label>
    <input type="checkbox" name="needs.is_light" checked={initial.is_light}/>"Needs a light laptop"
  </label>
}
