// A role's needs, beside the laptop that someone has and the one that they'd get.
import fields
import icons { Icon }
import extra/data_table
import ../reports/words
import ../rules/fit
import ../rules/fleet { Fleet }
import ../rules/ids { PersonId }
import ../rules/records { Source }
import ../rules/specs { Aspect }

data Line { aspect: Text, needs: Text, has: Text, gets: Text, falls_short: Bool }
Line is fields.Fields

pub view Comparison(fleet: Fleet, person: PersonId, planned: Source?) {
  live own = fleet.laptop_of(person).map(id => Source.used(id))

  // For a moment after a laptop is removed, the last plan may still name it.
  live next: Source? = if planned is some(source) and fleet.knows(source) { source } else { none }
  live columns = columns_for(fleet, person, @own, @next)
  live table =
    data_table.table(lines_for(fleet, person, @own, @next), line => line.aspect, @columns)

  <data_table.Table table={@table} label="Needs and laptops" cards={false} class="comparison">
    view cell(line, field) {
      if field == "has" and line.falls_short {
        <span class="badge warning"><Icon name={icons.triangle_alert}/>{line.has}</span>
      } else {
        "{@table.cell_text(line, field)}"
      }
    }
  </data_table.Table>
}

fn columns_for(
  fleet: Fleet,
  person: PersonId,
  own: Source?,
  next: Source?,
) -> List<data_table.Column> {
  role = fleet.roles[fleet.people[person].role]
  var titles: List<(Str, Text)> = [("aspect", "Feature"), ("needs", "{role.name} needs")]
  if own is some(source) {
    titles.push(("has", "Has {words.model_name(fleet, source)}"))
  }

  if next is some(source) {
    titles.push(("gets", "Gets {words.model_name(fleet, source)}"))
  }

  titles.map(((field, title)) => data_table.column(field, title, sortable: false))
}

fn lines_for(fleet: Fleet, person: PersonId, own: Source?, next: Source?) -> List<Line> {
  needs = fit.needs_of(fleet, person)
  has = own.map(source => fit.hardware_of(fleet, source))
  gets = next.map(source => fit.hardware_of(fleet, source))
  Aspect.all.map(aspect => Line {
    aspect: aspect.label,
    needs: words.need(needs, aspect) else "Any",
    has: has.map(hardware => words.feature(hardware, aspect)) else "",
    gets: gets.map(hardware => words.feature(hardware, aspect)) else "",
    falls_short: has is some(hardware) and hardware.falls_short(needs, aspect),
  })
}
