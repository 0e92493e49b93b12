// The people and laptops as a spreadsheet. A row has a person, a laptop in stock, or both a person
// and their laptop.
import csv
import locale
import unicode
import ../reports/spreadsheet { yes_or_no }
import ../reports/words
import ../rules/decisions { keeps_decisions, with_decisions_of }
import ../rules/fleet { Fleet }
import ../rules/ids { PersonId }
import ../rules/matching { with_ids_of }
import ../rules/names { is_same_name }
import ../rules/records { Laptop, Person, Role, Year }
import ../rules/refusals { Refusal }
import ../rules/specs { Gigabytes, Needs, Processor, Specs, System }
import ../rules/workshop { Name }

const person_columns: List<Text> = ["Person", "Role", "Urgent"]

const required_of_laptop: List<Text> = [
  "Tag", "Model", "Year", "System", "Processor", "Memory", "Storage",
]

const laptop_flags: List<Text> = ["Graphics", "Light", "Faulty", "Wiped"]
const laptop_columns: List<Text> = required_of_laptop + laptop_flags
const all_columns: List<Text> = person_columns + laptop_columns

pub fn to_csv(fleet: Fleet) -> Text {
  var rows = fleet.people.map((id, person) => {
    own = fleet.laptop_of(id).map(laptop => laptop_cells(fleet.laptops[laptop]))
    cells: List<Text> = [person.name, fleet.roles[person.role].name, yes_or_no(person.is_urgent)]
    cells + (own else List.filled(laptop_columns.size, ""))
  })

  for _, laptop in fleet.laptops {
    if laptop.holder is none {
      rows.push(List<Text>.filled(person_columns.size, "") + laptop_cells(laptop))
    }
  }

  spreadsheet.write(all_columns, rows)
}

fn laptop_cells(laptop: Laptop) -> List<Text> {
  has = laptop.specs
  [
    laptop.tag,
    laptop.model,
    "{laptop.year}",
    has.system.label,
    has.processor.label,
    "{has.memory}",
    "{has.storage}",
    yes_or_no(has.has_graphics),
    yes_or_no(has.is_light),
    yes_or_no(laptop.is_faulty),
    yes_or_no(laptop.is_wiped),
  ]
}

pub data Unreadable { message: Text }

// Returns the fleet with these rows added. A name or a tag that it already has is brought up to
// date.
pub fn with_rows(take fleet: Fleet, text: Str) -> Fleet fails Unreadable {
  claim if succeeds {
    every id, person in (old fleet).people { result.people.get(id)?.standing == person.standing }
  }

  rows = read_sheet(text).rows
  if rows.is_empty() {
    fail Unreadable { message: "There are no rows under the headings." }
  }

  var names = Set<Text>(), tags = Set<Text>()
  for row in rows {
    row.check_unrepeated("Person", edit names)
    row.check_unrepeated("Tag", edit tags)
    add_row(edit fleet, row) catch Refusal(refusal) { fail row.problem(refusal.message()) }
  }

  fleet
}

// Returns the fleet with these rows in place of its people and laptops. A name or a tag that it had
// keeps its id, so that the last plan and the progress still refer to the same ones.
pub fn with_only_rows(fleet: Fleet, text: Str) -> Fleet fails Unreadable {
  claim if succeeds { keeps_decisions(fleet, result) }

  entered = with_rows(without_inventory(fleet), text)
  with_decisions_of(fleet, with_ids_of(fleet, entered))
}

fn without_inventory(take fleet: Fleet) -> Fleet {
  for id in fleet.people.keys() { fleet.remove_person(id) }
  for id in fleet.laptops.keys() { fleet.remove_laptop(id) }

  fleet
}

// What `with_rows` passes over, in words. It may have been meant to be read.
pub fn warnings(text: Str) -> List<Text> fails Unreadable {
  sheet = read_sheet(text)
  var found = List<Text>()
  unknown = sheet.headings.filter(it => not it.is_empty() and column_named(it) is none)
  if not unknown.is_empty() {
    quoted = locale.list(unknown.map(heading => "“{heading}”"))
    found.push("These headings aren't known, so their cells were left out: {quoted}.")
  }

  nameless = sheet.rows.filter(row => not row.fills(["Person"]) and row.fills(person_columns))
  if not nameless.is_empty() {
    lines = name_lines(nameless.map(row => row.line))
    found.push("A row with no Person is stock, so Role and Urgent were left out of {lines}.")
  }

  if not sheet.run_on_lines.is_empty() {
    found.push(
      "Quotes on {name_lines(sheet.run_on_lines)} made one cell of several lines. If they're ditto marks, some rows were left out."
    )
  }

  found
}

fn name_lines(numbers: [Int]) -> Text {
  "{if numbers.size == 1 { "line" } else { "lines" }} {words.some_of(numbers.map(it => "{it}"))}"
}

fn add_row(edit fleet: Fleet, row: Row) {
  claim every id, person in (old fleet).people { fleet.people.get(id)?.standing == person.standing }

  holder: PersonId? = if row.cell("Person").is_empty() { none } else { add_person(edit fleet, row) }
  if holder is not none and not row.fills(laptop_columns) { return }

  tag = row.required("Tag")
  known = fleet.laptop_tagged(tag)
  before = known.map(id => fleet.laptops[id])
  year = Year.of(row.required("Year").to_int() else 0)
    else fail row.wrong("Year", "a year, such as 2024")
  is_faulty = row.flag("Faulty", before?.is_faulty)

  // A laptop that has gone to someone since it was marked is no longer wiped.
  is_wiped = row.flag("Wiped", holder is none and before?.is_wiped == true)
  laptop = Laptop {
    tag,
    model: row.required("Model"),
    specs: row.specs(before?.specs),
    year,
    is_faulty,
    holder,
    is_wiped,
  }

  fleet.save_laptop(known, laptop)
}

fn add_person(edit fleet: Fleet, row: Row) -> PersonId {
  (name, role_name) = (row.required("Person"), row.required("Role"))
  role = fleet.roles.keys().first_where(id => is_same_name(fleet.roles[id].name, role_name))
    else fleet.save_role(none, Role { name: role_name, needs: Needs {} })
  known = fleet.person_named(name)
  before = known.map(id => fleet.people[id]) else Person { name, role }
  is_urgent = row.flag("Urgent", before.is_urgent)
  fleet.save_person(known, Person { ..before, name, role, is_urgent })
}

// The cells are trimmed, and are listed under their names in `all_columns`.
data Row { line: Int, cells: Map<Text, Text> }
data Sheet { headings: List<Text>, rows: List<Row>, run_on_lines: List<Int> }

// `runs_on` is true if a quoted cell has a line break in it.
data Line { number: Int, cells: List<Text>, runs_on: Bool }

fn column_named(heading: Str) -> Text? {
  all_columns.first_where(column => column.equals_no_case_ascii(heading))
}

fn read_sheet(text: Str) -> Sheet fails Unreadable {
  lines = read_lines(text) catch error {
    fail Unreadable { message: "That can't be read as a table: {error}." }
  }

  headings = lines.first()?.cells else fail Unreadable { message: "There are no headings." }
  columns = headings.map(heading => column_named(heading))
  check_columns(columns)

  var rows = List<Row>()
  for line in lines[1..] {
    cells = line.cells
    var row = Row { line: line.number, cells: Map() }
    for index, column in columns { row.cells[column else continue] = cells.get(index) else "" }

    if cells[min(cells.size, columns.size)..].any(cell => not cell.is_empty()) {
      fail row.problem(
        "There are more cells than headings. Put quotes round a cell that has a comma in it."
      )
    }

    var is_filled = false
    for index, cell in cells {
      if cell.is_empty() { continue }
      if headings[index].is_empty() {
        fail row.problem(
          "“{cell}” has no heading. Give its column one, or put quotes round a cell that has a comma in it."
        )
      }

      if says_something(columns[index] else "", cell) { is_filled = true }
    }

    if is_filled { rows.push(row) }
  }

  Sheet { headings, rows, run_on_lines: lines.filter(it => it.runs_on).map(it => it.number) }
}

fn read_lines(text: Str) -> List<Line> {
  separator = csv.guess_separator(text)
  repaired = csv.repair(text, separator, leniency: csv.Leniency { quotes: :allow_bare })
  var reader = csv.reader(repaired, separator), lines = List<Line>()
  while reader.next() {
    lines.push(Line {
      number: reader.line,
      cells: reader.row.map(cell => "{unicode.trim(csv.unescape_formula(cell))}"),
      runs_on: reader.row.any(cell => cell.has('\n')),
    })
  }

  lines
}

fn check_columns(columns: [Text?]) {
  // A blank Person means stock. If a missing column did too, laptops in use would be wiped.
  if not columns.has("Person") {
    fail Unreadable {
      message: "The first row has no column named Person. It's needed even if every laptop is in stock.",
    }
  }

  if all_columns.first_where(name => columns.count(it => it == name) > 1) is some(repeated) {
    fail Unreadable { message: "The first row has two columns named {repeated}." }
  }
}

fn Row.problem(self, message: Str) -> Unreadable {
  Unreadable { message: "Line {@line}: {message}" }
}

fn Row.wrong(self, column: Str, wanted: Str) -> Unreadable {
  @problem("{column} is “{@cell(column)}”, but has to be {wanted}.")
}

fn Row.cell(self, column: Str) -> Text { @cells.get(column) else "" }

fn Row.fills(self, columns: [Text]) -> Bool {
  columns.any(column => says_something(column, @cell(column)))
}

// Sheets are often filled down, so a "no" in a yes-or-no column is as good as a blank.
fn says_something(column: Str, cell: Str) -> Bool {
  if column == "Urgent" or laptop_flags.has(column) {
    read_flag(cell) != false
  } else {
    not cell.is_empty()
  }
}

fn read_flag(cell: Str) -> Bool? {
  match cell.lower_ascii() {
    "yes" | "y" | "true" | "1" | "x" => true
    "no" | "n" | "false" | "0" | "" => false
    else => none
  }
}

fn Row.required(self, column: Str) -> Name {
  Name.of(@cell(column)) else fail @problem("{column} is missing.")
}

fn Row.check_unrepeated(self, column: Str, edit seen: Set<Text>) {
  cell = @cell(column)
  if not cell.is_empty() and not seen.add(unicode.name_key(cell)) {
    fail @problem("“{cell}” is on an earlier line too.")
  }
}

// If the sheet has no such column, then what was known before still stands.
fn Row.flag(self, column: Str, before: Bool?) -> Bool {
  cell = @cells.get(column) else return before == true
  read_flag(cell) else fail @wrong(column, "yes or no")
}

fn Row.gigabytes(self, column: Str) -> Gigabytes {
  cell = @required(column).lower_ascii()
  (digits, unit) = if cell.strip_suffix("tb") is some(rest) {
    (rest, 1000)
  } else {
    (cell.strip_suffix("gb") else cell, 1)
  }

  if digits.trim().to_int()?.checked_mul(unit) is some(size) and size >= 0 { return size }
  fail @wrong(column, "a whole number of gigabytes")
}

fn Row.specs(self, before: Specs?) -> Specs {
  (system, processor) = (@required("System").lower_ascii(), @required("Processor").lower_ascii())
  Specs {
    system: System.all.first_where(it => system.starts_with(it.name))
      else fail @wrong("System", "Windows, macOS or Linux"),
    processor: Processor.from_name(processor)
      else fail @wrong("Processor", "Basic, Standard, Fast or Top"),
    memory: @gigabytes("Memory"),
    storage: @gigabytes("Storage"),
    has_graphics: @flag("Graphics", before?.has_graphics),
    is_light: @flag("Light", before?.is_light),
  }
}
