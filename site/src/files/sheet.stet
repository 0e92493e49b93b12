// Reads pasted rows or a CSV file as a sheet, and notes whatever it leaves out.
import csv
import unicode
import ../rules/specs { Gigabytes }
import ../rules/workshop { Name }
import ./columns { Column, Part, column_headed }

pub data Sheet { rows: List<Row>, left_out: LeftOut }

// `cells` has each known column that the sheet has, and its cell is trimmed.
pub type Row { line: Int, cells: Map<Column, Text> }

// These may have been meant to be read, so the page warns of each.
pub data LeftOut {
  unknown_headings: List<Text> = [],
  // The rows of stock that had a Role or an Urgent.
  lines_with_no_person: List<Int> = [],
  // Where a quoted cell runs over several lines, and so may have swallowed rows.
  run_on_lines: List<Int> = [],
}

pub data Unreadable { message: Text }

// `runs_on` is true if a quoted cell has a line break in it.
data Line { number: Int, cells: List<Text>, runs_on: Bool }

pub fn read_sheet(text: Str) -> Sheet fails Unreadable {
  lines = read_lines(text) catch error {
    fail Unreadable { message: "That can't be read as a table: {error}." }
  }

  headings = lines.first()?.cells else fail Unreadable { message: "There are no headings." }
  columns = headings.map(column_headed)
  check_columns(columns)

  var rows = List<Row>()
  var left_out = LeftOut {
    unknown_headings: headings.filter(it => not it.is_empty() and column_headed(it) is none),
    run_on_lines: lines.filter(it => it.runs_on).map(it => it.number),
  }

  for line in lines[1..] {
    line.check_headed(headings)
    if not line.is_filled(columns) { continue }
    var row = line.as_row(columns)
    if row.is_stock() and row.fills(:person) {
      row.cells.retain((column, _) => column.part != :person)
      left_out.lines_with_no_person.push(row.line)
    }

    rows.push(row)
  }

  if rows.is_empty() {
    fail Unreadable { message: "There are no rows under the headings." }
  }

  Sheet { rows, left_out }
}

fn read_lines(text: Str) -> List<Line> {
  separator = csv.guess_separator(text)
  repaired = csv.repair(text, separator, leniency: csv.Leniency { quotes: :allow_bare })
  var reader = csv.reader(repaired, separator), lines = List<Line>()
  while reader.next() {
    lines.push(Line {
      number: reader.line,
      cells: reader.row.map(cell => "{unicode.trim(csv.unescape_formula(cell))}"),
      runs_on: reader.row.any(cell => cell.has('\n')),
    })
  }

  lines
}

fn check_columns(columns: [Column?]) {
  // A blank Person means stock. If a missing column did too, laptops in use would be wiped.
  if not columns.has(Column.person) {
    fail Unreadable {
      message: "The first row has no column named Person. It's needed even if every laptop is in stock.",
    }
  }

  if Column.all.first_where(column => columns.count(it => it == column) > 1) is some(repeated) {
    fail Unreadable { message: "The first row has two columns named {repeated.heading}." }
  }
}

// Every filled-in cell needs a heading. One that has none is often the rest of a cell with a comma.
fn Line.check_headed(self, headings: [Text]) {
  strays = @filled_positions().filter(at => (headings.get(at) else "").is_empty())
  first = strays.first() else return
  fail problem_on(
    @number,
    if strays.any(at => at >= headings.size) {
      "There are more cells than headings. Put quotes round a cell that has a comma in it."
    } else {
      "“{@cells[first]}” has no heading. Give its column one, or put quotes round a cell that has a comma in it."
    },
  )
}

fn Line.filled_positions(self) -> List<Size> {
  List<Size>.filled_by(@cells.size, at => at).filter(at => not @cells[at].is_empty())
}

// A cell under an unknown heading counts too.
fn Line.is_filled(self, columns: [Column?]) -> Bool {
  @filled_positions()
    .any(at => columns[at] is not some(column) or says_something(column, @cells[at]))
}

fn Line.as_row(self, columns: [Column?]) -> Row {
  var row = Row { line: @number, cells: Map() }
  for at, column in columns { row.cells[column else continue] = @cells.get(at) else "" }

  row
}

// Sheets are often filled down, so a "no" in a yes-or-no column is as good as a blank.
fn says_something(column: Column, cell: Str) -> Bool {
  if column.is_yes_or_no { read_flag(cell) != false } else { not cell.is_empty() }
}

fn read_flag(cell: Str) -> Bool? {
  match cell.lower_ascii() {
    "yes" | "y" | "true" | "1" | "x" => true
    "no" | "n" | "false" | "0" | "" => false
    else => none
  }
}

fn problem_on(line: Int, message: Str) -> Unreadable {
  Unreadable { message: "Line {line}: {message}" }
}

pub fn Row.problem(self, message: Str) -> Unreadable { problem_on(@line, message) }

pub fn Row.wrong(self, column: Column, wanted: Str) -> Unreadable {
  @problem("{column.heading} is “{@cell(column)}”, but has to be {wanted}.")
}

pub fn Row.cell(self, column: Column) -> Text { @cells.get(column) else "" }

pub fn Row.is_stock(self) -> Bool { @cell(:person).is_empty() }

pub fn Row.fills(self, part: Part) -> Bool {
  @cells.any((column, cell) => column.part == part and says_something(column, cell))
}

pub fn Row.required(self, column: Column) -> Name {
  Name.of(@cell(column)) else fail @problem("{column.heading} is missing.")
}

// If the sheet has no such column, then what was known before still stands.
pub fn Row.flag(self, column: Column, before: Bool?) -> Bool {
  cell = @cells.get(column) else return before == true
  read_flag(cell) else fail @wrong(column, "yes or no")
}

pub fn Row.gigabytes(self, column: Column) -> Gigabytes {
  cell = @required(column).lower_ascii()
  (digits, unit) = if cell.strip_suffix("tb") is some(rest) {
    (rest, 1000)
  } else {
    (cell.strip_suffix("gb") else cell, 1)
  }

  if digits.trim().to_int()?.checked_mul(unit) is some(size) and size >= 0 { return size }
  fail @wrong(column, "a whole number of gigabytes")
}
