// The people and laptops as a spreadsheet to download, which an import can read again.
import ../reports/spreadsheet { yes_or_no }
import ../rules/fleet { Fleet }
import ../rules/records { Laptop }
import ./columns { Column, Part }

pub fn to_csv(fleet: Fleet) -> Text {
  var rows = fleet.people.map((id, person) => {
    own = fleet.laptop_of(id).map(laptop => laptop_cells(fleet.laptops[laptop]))
    cells: List<Text> = [person.name, fleet.roles[person.role].name, yes_or_no(person.is_urgent)]
    cells + (own else blank_cells(:laptop))
  })

  for _, laptop in fleet.laptops {
    if laptop.holder is none { rows.push(blank_cells(:person) + laptop_cells(laptop)) }
  }

  spreadsheet.write(Column.all.map(column => "{column.heading}"), rows)
}

fn laptop_cells(laptop: Laptop) -> List<Text> {
  has = laptop.specs
  [
    laptop.tag,
    laptop.model,
    "{laptop.year}",
    has.system.label,
    has.processor.label,
    "{has.memory}",
    "{has.storage}",
    yes_or_no(has.has_graphics),
    yes_or_no(has.is_light),
    yes_or_no(laptop.is_faulty),
    yes_or_no(laptop.is_wiped),
  ]
}

fn blank_cells(part: Part) -> List<Text> {
  List.filled(Column.all.count(column => column.part == part), "")
}
