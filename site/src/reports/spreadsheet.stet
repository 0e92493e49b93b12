import csv

// Without this mark at the start, Excel gets accents wrong.
const byte_order_mark = "\u{feff}"

// CSV that's safe to open in a spreadsheet, since no cell can run as a formula.
pub fn write(header: List<Text>, rows: List<List<Text>>) -> Text {
  var writer = csv.Writer.for_people(',')
  writer.write_row(header)
  for row in rows { writer.write_row(row) }

  "{byte_order_mark}{writer.take_text()}"
}

pub fn yes_or_no(is_so: Bool) -> Text {
  if is_so { "yes" } else { "no" }
}
