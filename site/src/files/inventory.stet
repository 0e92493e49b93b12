// The people and laptops as a spreadsheet. A row has a person, a laptop in stock, or both a person
// and their laptop.
import csv
import unicode
import ../reports/spreadsheet
import ../rules/fleet { Fleet, Refusal, is_same_name }
import ../rules/ids { PersonId }
import ../rules/records { Laptop, Person, Role, Year }
import ../rules/specs { Gigabytes, Needs, Processor, Specs, System }
import ../rules/workshop { Name }

const person_columns: List<Text> = ["Person", "Role", "Urgent"]

const laptop_columns: List<Text> = [
  "Tag", "Model", "Year", "System", "Processor", "Memory", "Storage", "Graphics", "Light", "Faulty",
]

pub fn to_csv(fleet: Fleet) -> Text {
  var rows = fleet.people.map((id, person) => {
    own = fleet.laptop_of(id).map(laptop => laptop_cells(fleet.laptops[laptop]))
    cells: List<Text> = [person.name, fleet.roles[person.role].name, yes_or_no(person.is_urgent)]
    cells + (own else List.filled(laptop_columns.size, ""))
  })

  for _, laptop in fleet.laptops {
    if laptop.holder is none {
      rows.push(List<Text>.filled(person_columns.size, "") + laptop_cells(laptop))
    }
  }

  spreadsheet.write(person_columns + laptop_columns, rows)
}

fn laptop_cells(laptop: Laptop) -> List<Text> {
  has = laptop.specs
  [
    laptop.tag,
    laptop.model,
    "{laptop.year}",
    has.system.label,
    has.processor.label,
    "{has.memory}",
    "{has.storage}",
    yes_or_no(has.has_graphics),
    yes_or_no(has.is_light),
    yes_or_no(laptop.is_faulty),
  ]
}

fn yes_or_no(is_so: Bool) -> Text {
  if is_so { "yes" } else { "no" }
}

pub data Unreadable { message: Text }

// Returns the fleet with these rows added. A name or a tag that it already has is brought up to
// date.
pub fn with_rows(take fleet: Fleet, text: Str) -> Fleet fails Unreadable {
  rows = read_rows(text) catch error {
    fail Unreadable { message: "That can't be read as a table: {error}." }
  }

  if rows.is_empty() {
    fail Unreadable { message: "There are no rows under the headings." }
  }

  var names = Set<Text>(), tags = Set<Text>()
  for row in rows {
    row.check_unrepeated("Person", edit names)
    row.check_unrepeated("Tag", edit tags)
    add_row(edit fleet, row) catch Refusal(refusal) { fail row.problem(refusal.message()) }
  }

  fleet
}

fn add_row(edit fleet: Fleet, row: Row) {
  holder: PersonId? = if row.cell("Person").is_empty() { none } else { add_person(edit fleet, row) }
  if holder is not none and row.cell("Tag").is_empty() and row.cell("Model").is_empty() { return }

  tag = row.required("Tag")
  known = fleet.laptops.keys().first_where(id => is_same_name(fleet.laptops[id].tag, tag))
  before = known.map(id => fleet.laptops[id])
  year = Year.of(row.required("Year").to_int() else 0)
    else fail row.wrong("Year", "a year, such as 2024")
  is_faulty = row.flag("Faulty", before?.is_faulty)
  laptop = Laptop {
    tag,
    model: row.required("Model"),
    specs: row.specs(before?.specs),
    year,
    is_faulty,
    holder,
  }

  fleet.save_laptop(known, laptop)
}

fn add_person(edit fleet: Fleet, row: Row) -> PersonId {
  (name, role_name) = (row.required("Person"), row.required("Role"))
  role = fleet.roles.keys().first_where(id => is_same_name(fleet.roles[id].name, role_name))
    else fleet.save_role(none, Role { name: role_name, needs: Needs {} })
  known = fleet.people.keys().first_where(id => is_same_name(fleet.people[id].name, name))
  before = known.map(id => fleet.people[id])
  is_urgent = row.flag("Urgent", before?.is_urgent)
  fleet.save_person(known, Person { name, role, is_urgent, standing: before?.standing else :open })
}

// The cells are trimmed, and their columns' names are in lower case.
data Row { line: Int, cells: Map<Text, Text> }

fn read_rows(text: Str) -> List<Row> {
  separator = csv.guess_separator(text)
  repaired = csv.repair(text, separator, leniency: csv.Leniency { quotes: :allow_bare })
  var reader = csv.reader(repaired, separator), rows = List<Row>()
  if not reader.next() { return rows }
  columns = reader.row.map(name => name.trim().lower_ascii())
  while reader.next() {
    var cells = Map<Text, Text>()
    for index, column in columns {
      cells[column] = csv.unescape_formula(reader.row.get(index) else "").trim()
    }

    if cells.any((_, cell) => not cell.is_empty()) { rows.push(Row { line: reader.line, cells }) }
  }

  rows
}

fn Row.problem(self, message: Str) -> Unreadable {
  Unreadable { message: "Line {@line}: {message}" }
}

fn Row.wrong(self, column: Str, wanted: Str) -> Unreadable {
  @problem("{column} is “{@cell(column)}”, but has to be {wanted}.")
}

fn Row.cell(self, column: Str) -> Text { @cells.get(column.lower_ascii()) else "" }

fn Row.required(self, column: Str) -> Name {
  Name.of(@cell(column)) else fail @problem("{column} is missing.")
}

fn Row.check_unrepeated(self, column: Str, edit seen: Set<Text>) {
  cell = @cell(column)
  if not cell.is_empty() and not seen.add(unicode.name_key(cell)) {
    fail @problem("“{cell}” is on an earlier line too.")
  }
}

// If the sheet has no such column, then what was known before still stands.
fn Row.flag(self, column: Str, before: Bool?) -> Bool {
  cell = @cells.get(column.lower_ascii()) else return before == true
  match cell.lower_ascii() {
    "yes" | "y" | "true" | "1" | "x" => true
    "no" | "n" | "false" | "0" | "" => false
    else => fail @wrong(column, "yes or no")
  }
}

fn Row.gigabytes(self, column: Str) -> Gigabytes {
  cell = @required(column).lower_ascii()
  (digits, unit) = if cell.strip_suffix("tb") is some(rest) {
    (rest, 1000)
  } else {
    (cell.strip_suffix("gb") else cell, 1)
  }

  if digits.trim().to_int()?.checked_mul(unit) is some(size) and size >= 0 { return size }
  fail @wrong(column, "a whole number of gigabytes")
}

fn Row.specs(self, before: Specs?) -> Specs {
  (system, processor) = (@required("System").lower_ascii(), @required("Processor").lower_ascii())
  Specs {
    system: System.all.first_where(it => system.starts_with(it.name))
      else fail @wrong("System", "Windows, macOS or Linux"),
    processor: Processor.from_name(processor)
      else fail @wrong("Processor", "Basic, Standard, Fast or Top"),
    memory: @gigabytes("Memory"),
    storage: @gigabytes("Storage"),
    has_graphics: @flag("Graphics", before?.has_graphics),
    is_light: @flag("Light", before?.is_light),
  }
}
