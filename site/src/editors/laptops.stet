// The laptops that the group has today, and where each one ends up.
import fields
import extra/data_table { DataTable, column }
import ../reports/tally { tally_of }
import ../reports/words
import ../rules/fleet { Fleet }
import ../rules/ids { LaptopId, PersonId }
import ../rules/plan { Plan }
import ../rules/records { Laptop }
import ../state/planning
import ../state/stored
import ../views/dialogs
import ../views/modal { FormModal }
import ./parts { AddButton, FormButtons, Heading, ImportButton, RowLink, SpecsFields }

data Row {
  id: Int,
  tag: Text,
  is_faulty: Bool,
  is_wiped: Bool,
  model: Text,
  specs: Text,
  year: Text,
  today: Text,
  afterward: Text,
}

Row is fields.Fields

fn row_for(fleet: Fleet, latest: Plan?, id: LaptopId, laptop: Laptop) -> Row {
  Row {
    id: Int(id),
    tag: laptop.tag,
    is_faulty: laptop.is_faulty,
    is_wiped: laptop.is_wiped,
    model: laptop.model,
    specs: words.specs_line(laptop.specs),
    year: "{laptop.year}",
    today: if laptop.holder is some(holder) { fleet.people[holder].name } else { "In stock" },
    afterward: if latest is some(made) and made.fleet.laptops.has(id) {
      fate_of(made, id)
    } else {
      ""
    },
  }
}

fn fate_of(plan: Plan, id: LaptopId) -> Text {
  match plan.fate(id) {
    :owned(person) => plan.fleet.people[person].name
    :in_stock => "In stock"
    :retired => "Retired"
  }
}

pub view LaptopsScreen() {
  live rows =
    stored.fleet.laptops.map((id, laptop) => row_for(stored.fleet, planning.shown_plan, id, laptop))
  live columns = [
    column("tag", "Tag"),
    column("model", "Laptop"),
    column("specs", "Specs"),
    column("year", "Bought"),
    column("today", "Today"),
    column("afterward", "Afterward"),
  ]
  live table = data_table.table(@rows, row => "{row.id}", @columns, default_sort: "tag")

  <Heading title="Laptops" about="Every laptop ends up with one person, in stock or retired.">
    <ImportButton/>
    <AddButton label="Add a laptop" on.click={dialogs.open(:laptop(none))}/>
  </Heading>
  if planning.shown_plan is some(made) { <Totals plan={made}/> }
  <div class="card">
    <DataTable table={@table} label="All the laptops" empty="There are no laptops yet.">
      view cell(row, field) {
        match field {
          "tag" => <span class="name-cell">
            <RowLink label={row.tag} subject={:laptop(LaptopId(row.id))}/>
            if row.is_faulty { <span class="badge warning">"Faulty"</span> }
            if row.is_wiped { <span class="badge success">"Wiped"</span> }
          </span>
          "afterward" => <span class.muted={row.afterward == row.today}>{row.afterward}</span>
          else => "{@table.cell_text(row, field)}"
        }
      }
    </DataTable>
  </div>
}

view Totals(plan: Plan) {
  live totals = tally_of(plan)

  <div class="card">
    <dl class="stats">
      <div><dt>"Laptops today"</dt><dd>{plan.fleet.laptops.size}</dd></div>
      if @totals.bought > 0 {
        <div><dt>"New, and bought"</dt><dd>{@totals.bought}</dd></div>
      }
      <div><dt>"To buy"</dt><dd>{@totals.to_buy}</dd></div>
      <div><dt>"End with someone"</dt><dd>{@totals.with_people}</dd></div>
      <div><dt>"End in stock"</dt><dd>{@totals.in_stock}</dd></div>
      <div><dt>"To retire"</dt><dd>{@totals.retired}</dd></div>
      if @totals.spare > 0 {
        <div><dt>"New, and spare"</dt><dd>{@totals.spare}</dd></div>
      }
    </dl>
  </div>
}

pub view LaptopForm(id: LaptopId?) {
  live saved: Laptop? = if id is some(known) { stored.fleet.laptops.get(known) } else { none }

  fn save(laptop: Laptop) {
    trimmed = Laptop { ..laptop, tag: laptop.tag.trim(), model: laptop.model.trim() }
    dialogs.finish(fleet => fleet.save_laptop(id, trimmed))
  }

  <FormModal title={if id is none { "New laptop" } else { "Edit laptop" }}>
    <form class="fields" on.submit={save(form)}>
      <label>"Asset tag" <input name="tag" autofocus value={@saved?.tag else ""}/></label>
      <label>"Model" <input name="model" value={@saved?.model else ""}/></label>
      <label>"Year bought" <input name="year" inputmode="numeric" value={@saved?.year}/></label>
      <HolderField fleet={stored.fleet} initial={@saved?.holder}/>
      <SpecsFields initial={@saved?.specs else parts.usual_specs}/>
      <label class="whole-row">
        <input type="checkbox" name="is_faulty" checked={@saved?.is_faulty else false}/>
        "Faulty: replace it, and don't pass it on"
      </label>
      <label class="whole-row">
        <input type="checkbox" name="is_wiped" checked={@saved?.is_wiped else false}/>
        "Already wiped"
      </label>
      <FormButtons
        can_remove={id is not none}
        on.remove={dialogs.finish(fleet => fleet.remove_laptop(id else return))}
      />
    </form>
  </FormModal>
}

view HolderField(fleet: Fleet, initial: PersonId?) {
  live by_name = fleet.people.keys().sorted_by(id => fleet.people[id].name.lower_ascii())

  <label>
    "Who has it"
    <select name="holder" value={initial}>
      <option value="">"Nobody: it's in stock"</option>
      for id in @by_name key id { <option value="{Int(id)}">{fleet.people[id].name}</option> }
    </select>
    <small>"If they have another, that one moves to stock."</small>
  </label>
}
