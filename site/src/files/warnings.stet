// What someone should know after an import, in words.
import locale
import ../reports/words
import ../rules/fleet { Fleet }
import ./sheet { LeftOut }

// A role that an import adds has no needs yet.
pub fn about_new_roles(before: Fleet, after: Fleet) -> Text? {
  names = after.roles.filter((id, _) => not before.roles.has(id)).map((_, role) => role.name)
  if names.is_empty() { none } else { "Under Roles, enter the needs of {locale.list(names)}." }
}

pub fn about_left_out(left_out: LeftOut) -> List<Text> {
  var found = List<Text>()
  if not left_out.unknown_headings.is_empty() {
    quoted = locale.list(left_out.unknown_headings.map(heading => "“{heading}”"))
    found.push("These headings aren't known, so their cells were left out: {quoted}.")
  }

  if name_lines(left_out.lines_with_no_person) is some(lines) {
    found.push("A row with no Person is stock, so Role and Urgent were left out of {lines}.")
  }

  if name_lines(left_out.run_on_lines) is some(lines) {
    found.push(
      "Quotes on {lines} made one cell of several lines. If they're ditto marks, some rows were left out."
    )
  }

  found
}

fn name_lines(numbers: [Int]) -> Text? {
  if numbers.is_empty() { return none }
  "{if numbers.size == 1 { "line" } else { "lines" }} {words.some_of(numbers.map(it => "{it}"))}"
}
