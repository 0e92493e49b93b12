// Puts a sheet's people and laptops into a fleet.
import unicode
import ../rules/decisions { keeps_decisions, with_decisions_of }
import ../rules/fleet { Fleet }
import ../rules/ids { PersonId }
import ../rules/matching { with_ids_of }
import ../rules/names { is_same_name }
import ../rules/records { Laptop, Person, Role, Year }
import ../rules/refusals { Refusal }
import ../rules/specs { Needs, Processor, Specs, System }
import ./columns { Column }
import ./sheet { Row, Unreadable }

// Returns the fleet with these rows added. A name or a tag that it already has is brought up to
// date.
pub fn with_rows(take fleet: Fleet, rows: [Row]) -> Fleet fails Unreadable {
  claim if succeeds {
    every id, person in (old fleet).people { result.people.get(id)?.standing == person.standing }
  }

  var names = Set<Text>(), tags = Set<Text>()
  for row in rows {
    check_unrepeated(row, :person, edit names)
    check_unrepeated(row, :tag, edit tags)
    add_row(edit fleet, row) catch Refusal(refusal) { fail row.problem(refusal.message()) }
  }

  fleet
}

// Returns the fleet with these rows in place of its people and laptops. A name or a tag that it had
// keeps its id, so that the last plan and the progress still refer to the same ones.
pub fn with_only_rows(fleet: Fleet, rows: [Row]) -> Fleet fails Unreadable {
  claim if succeeds { keeps_decisions(fleet, result) }

  entered = with_rows(without_inventory(fleet), rows)
  with_decisions_of(fleet, with_ids_of(fleet, entered))
}

fn without_inventory(take fleet: Fleet) -> Fleet {
  for id in fleet.people.keys() { fleet.remove_person(id) }
  for id in fleet.laptops.keys() { fleet.remove_laptop(id) }

  fleet
}

fn check_unrepeated(row: Row, column: Column, edit seen: Set<Text>) {
  cell = row.cell(column)
  if not cell.is_empty() and not seen.add(unicode.name_key(cell)) {
    fail row.problem("“{cell}” is on an earlier line too.")
  }
}

fn add_row(edit fleet: Fleet, row: Row) {
  claim every id, person in (old fleet).people { fleet.people.get(id)?.standing == person.standing }

  holder: PersonId? = if row.is_stock() { none } else { add_person(edit fleet, row) }
  if holder is not none and not row.fills(:laptop) { return }

  tag = row.required(:tag)
  known = fleet.laptop_tagged(tag)
  before = known.map(id => fleet.laptops[id])
  year =
    Year.of(row.required(:year).to_int() else 0) else fail row.wrong(:year, "a year, such as 2024")
  is_faulty = row.flag(:faulty, before?.is_faulty)

  // A laptop that has gone to someone since it was marked is no longer wiped.
  is_wiped = row.flag(:wiped, holder is none and before?.is_wiped == true)
  laptop = Laptop {
    tag,
    model: row.required(:model),
    specs: specs_in(row, before?.specs),
    year,
    is_faulty,
    holder,
    is_wiped,
  }

  fleet.save_laptop(known, laptop)
}

fn add_person(edit fleet: Fleet, row: Row) -> PersonId {
  (name, role_name) = (row.required(:person), row.required(:role))
  role = fleet.roles.keys().first_where(id => is_same_name(fleet.roles[id].name, role_name))
    else fleet.save_role(none, Role { name: role_name, needs: Needs {} })
  known = fleet.person_named(name)
  before = known.map(id => fleet.people[id]) else Person { name, role }
  is_urgent = row.flag(:urgent, before.is_urgent)
  fleet.save_person(known, Person { ..before, name, role, is_urgent })
}

fn specs_in(row: Row, before: Specs?) -> Specs {
  (system, processor) =
    (row.required(:system).lower_ascii(), row.required(:processor).lower_ascii())
  Specs {
    system: System.all.first_where(it => system.starts_with(it.name))
      else fail row.wrong(:system, "Windows, macOS or Linux"),
    processor: Processor.from_name(processor)
      else fail row.wrong(:processor, "Basic, Standard, Fast or Top"),
    memory: row.gigabytes(:memory),
    storage: row.gigabytes(:storage),
    has_graphics: row.flag(:graphics, before?.has_graphics),
    is_light: row.flag(:light, before?.is_light),
  }
}
