import ../example { example_fleet }
import ../rules/fixtures { empty_fleet, laptop_tagged, monday, office, person_named }

const header = "Person,Role,Tag,Model,Year,System,Processor,Memory,Storage"

fn problem_with(rows: Str) -> Text {
  team = office(0)
  _ = with_rows(team, "{header}\n{rows}") catch problem { return problem.message }
  "none"
}

test "what's written reads back the same" {
  company = example_fleet(monday)
  written = to_csv(company)
  expect with_rows(company, written) == company
  expect to_csv(with_rows(empty_fleet(0), written)) == written
}

test "rows can be pasted from a spreadsheet, with their columns in any order" {
  pasted = [
    "tag\t MODEL \tyear\tsystem\tprocessor\tmemory\tstorage\tlight\tperson\trole",
    "A1\tBook 14\"\t2025\tmacOS 15\tfast\t16 GB\t1TB\tY\tZoë\tDesign",
    "\t\t\t\t\t\t\t\t=Newt\tdesign",
    "\t\t\t",
    "A2\tBrick\t2022\tLinux\tBasic\t8\t128",
  ].join("\n")
  expect to_csv(with_rows(empty_fleet(0), pasted)).lines()[1..] == [
    `Zoë,Design,no,A1,"Book 14""",2025,macOS,Fast,16,1000,no,yes,no`,
    `"'=Newt","Design","no","","","","","","","","","",""`,
    ",,,A2,Brick,2022,Linux,Basic,8,128,no,no,no",
  ]
}

test "someone who is known keeps what the sheet doesn't mention" {
  var team = office(0)
  eve = person_named(team, "Eve")
  team.save_person(eve, Person { ..team.people[eve], is_urgent: true, standing: :promised_any })
  updated = with_rows(team, "{header}\nEve,Eve's role,Eve-1,Old 16,2024,Windows,Standard,32,256")
  expect updated.people == team.people and updated.laptops.size == 3
  expect updated.laptops[laptop_tagged(team, "Eve-1")].specs.memory == 32
}

test "a mistake is reported with its line" {
  expect problem_with("") == "There are no rows under the headings."
  expect problem_with("Kit,Sales\nLou,") == "Line 3: Role is missing."
  expect problem_with("Kit,Sales\n\nkit,Sales") == "Line 4: “kit” is on an earlier line too."
  expect problem_with("Kit,Sales,,Brick") == "Line 2: Tag is missing."
  expect problem_with(",,A1,Brick,22")
    == "Line 2: Year is “22”, but has to be a year, such as 2024."
  expect problem_with(",,A1,Brick,2022,Linux,i5,8,128").starts_with("Line 2: Processor is “i5”")
  expect problem_with(",,A1,Brick,2022,Linux,Top,-8,128").starts_with("Line 2: Memory is “-8”")
}

test "no cells can cause a panic" (cells: List<Text>) { _ = problem_with(cells.join(",")) }
