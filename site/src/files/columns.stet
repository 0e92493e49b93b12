// The columns of the inventory as a spreadsheet, in the order of its download. A row has a person,
// a laptop in stock, or both a person and their laptop.

pub type Part = person | laptop

pub table Column | heading: Str | part: Part | is_yes_or_no: Bool {
  person         | "Person"     | :person    | false
  role           | "Role"       | :person    | false
  urgent         | "Urgent"     | :person    | true
  tag            | "Tag"        | :laptop    | false
  model          | "Model"      | :laptop    | false
  year           | "Year"       | :laptop    | false
  system         | "System"     | :laptop    | false
  processor      | "Processor"  | :laptop    | false
  memory         | "Memory"     | :laptop    | false
  storage        | "Storage"    | :laptop    | false
  graphics       | "Graphics"   | :laptop    | true
  light          | "Light"      | :laptop    | true
  faulty         | "Faulty"     | :laptop    | true
  wiped          | "Wiped"      | :laptop    | true
}

pub fn column_headed(heading: Str) -> Column? {
  Column.all.first_where(column => column.heading.equals_no_case_ascii(heading))
}
