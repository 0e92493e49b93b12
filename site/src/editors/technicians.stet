// The technicians and their hours.
import calls
import fields
import extra/data_table { column }
import ../reports/sheets { clock }
import ../rules/workshop { Technician, minute_of, on_the_hour }
import ../state/stored
import ../views/dialogs
import ../views/modal { FormModal }
import ./parts { AddButton, FormButtons, RowLink }

data Row { name: Text, hours: Text }
Row is fields.Fields

fn row_for(technician: Technician) -> Row {
  hours = "{clock(minute_of(technician.from))}–{clock(minute_of(technician.to))}"
  Row { name: technician.name, hours }
}

pub view Technicians() {
  live rows = stored.fleet.workshop.technicians.map(row_for)
  live columns = [column("name", "Who"), column("hours", "Free for this work")]
  live table = data_table.table(@rows, row => row.name, @columns)

  <section class="card stack">
    <header class="heading">
      <h2>"Technicians"</h2>
      <AddButton label="Add a technician" on.click={dialogs.open(:technician(none))}/>
    </header>
    <data_table.Table table={@table} label="Technicians" empty="There's nobody to do the work.">
      view cell(row, field) {
        match field {
          "name" => <RowLink label={row.name} subject={:technician(row.name)}/>
          else => "{row.hours}"
        }
      }
    </data_table.Table>
    if @table.page_count > 1 { <data_table.Footer table={@table}/> }
  </section>
}

pub view TechnicianForm(name: Text?) {
  live saved: Technician? = stored.fleet.workshop.technicians.first_where(it => name == it.name)

  fn save(technician: Technician) {
    if technician.shift_minutes() <= 0 {
      fail calls.invalid("This has to be later than the start.", field: "to")
    }

    trimmed = Technician { ..technician, name: technician.name.trim() }
    dialogs.finish(fleet => fleet.save_technician(name, trimmed))
  }

  fn remove() {
    dialogs.finish(fleet => fleet.workshop.technicians.retain(it => name != it.name))
  }

  <FormModal title={if name is none { "New technician" } else { "Edit technician" }}>
    <form class="fields" on.submit={save(form)}>
      <label class="whole-row">"Name" <input name="name" autofocus value={name else ""}/></label>
      <label>
        "From" <input type="time" name="from" value={@saved?.from else on_the_hour(9)}/>
      </label>
      <label>"Until" <input type="time" name="to" value={@saved?.to else on_the_hour(17)}/></label>
      <FormButtons can_remove={name is not none} on.remove={remove()}/>
    </form>
  </FormModal>
}
