// The models for sale.
import fields
import extra/data_table { DataTable, column }
import ../reports/words
import ../rules/fleet { Fleet }
import ../rules/ids { ModelId }
import ../rules/records { Model, Money }
import ../rules/specs { Hardware }
import ../state/stored
import ../views/dialogs
import ../views/modal { FormModal }
import ./parts { AddButton, FormButtons, Heading, RowLink, SpecsFields }

data Row { id: Int, name: Text, specs: Text, suits: Text, price: Money }
Row is fields.Fields

fn rows_of(fleet: Fleet) -> List<Row> {
  fleet.models.map((id, model) => {
    suited = fleet.roles.values().filter(role => Hardware { specs: model.specs }.meets(role.needs))
    suits = suited.map(role => role.name).join(", ")
    Row {
      id: Int(id),
      name: model.name,
      specs: words.specs_line(model.specs),
      suits,
      price: model.price,
    }
  })
}

pub view ModelsScreen() {
  live columns = [
    column("name", "Model"),
    column("specs", "Specs"),
    column("suits", "Meets the needs of", sortable: false, cell_class: "wrap"),
    column("price", "Price"),
  ]
  live table = data_table.table(rows_of(stored.fleet), row => "{row.id}", @columns)

  <Heading
    title="Models for sale"
    about="Whoever gets a new laptop gets the cheapest that suits them, unless you promise another."
  >
    <AddButton label="Add a model" on.click={dialogs.open(:model(none))}/>
  </Heading>
  <div class="card">
    <DataTable table={@table} label="Models for sale" empty="There's nothing to buy yet.">
      view cell(row, field) {
        match field {
          "name" => <RowLink label={row.name} subject={:model(ModelId(row.id))}/>
          "price" => "{words.money(stored.fleet, row.price)}"
          else => "{@table.cell_text(row, field)}"
        }
      }
    </DataTable>
  </div>
}

pub view ModelForm(id: ModelId?) {
  live saved: Model? = if id is some(known) { stored.fleet.models.get(known) } else { none }

  fn save(model: Model) {
    dialogs.finish(fleet => fleet.save_model(id, Model { ..model, name: model.name.trim() }))
  }

  <FormModal title={if id is none { "New model" } else { "Edit model" }}>
    <form class="fields" on.submit={save(form)}>
      <label>"Name" <input name="name" autofocus value={@saved?.name else ""}/></label>
      <label>
        "Price ({stored.fleet.policy.currency.code})"
        <input name="price" inputmode="decimal" value={@saved?.price}/>
      </label>
      <SpecsFields initial={@saved?.specs else parts.usual_specs}/>
      <FormButtons
        can_remove={id is not none}
        on.remove={dialogs.finish(fleet => fleet.remove_model(id else return))}
      />
    </form>
  </FormModal>
}
