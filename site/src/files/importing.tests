import csv
import messages
import random
import ../example { example_fleet }
import ../planner/random_fleets { varied_fleet }
import ../rules/fixtures {
  cupboard, empty_fleet, laptop_tagged, monday, person_named, set_wiped, two_model_office,
}
import ./inventory { to_csv }
import ./sheet { read_sheet }
import ./warnings

const header = "Person,Role,Tag,Model,Year,System,Processor,Memory,Storage"

fn with_sheet(team: Fleet, text: Str) -> Fleet { with_rows(team, read_sheet(text).rows) }

fn with_only_sheet(team: Fleet, text: Str) -> Fleet { with_only_rows(team, read_sheet(text).rows) }

fn warnings_for(text: Str) -> List<Text> { warnings.about_left_out(read_sheet(text).left_out) }

fn problem_in(sheet: Str) -> Text {
  team = two_model_office(0)
  _ = with_sheet(team, sheet) catch problem { return problem.message }
  "none"
}

fn problem_with(rows: Str) -> Text { problem_in("{header}\n{rows}") }

test "what's written reads back the same" {
  company = example_fleet(monday)
  written = to_csv(company)
  expect with_sheet(company, written) == company
  expect to_csv(with_sheet(empty_fleet(0), written)) == written
}

test "rows can be pasted from a spreadsheet, with their columns in any order" {
  pasted = [
    "tag\t MODEL \tyear\tsystem\tprocessor\tmemory\tstorage\tlight\tperson\trole",
    "A1\tBook 14\"\t2025\tmacOS 15\tfast\t16 GB\t1TB\tY\tZoë\tDesign",
    "\t\t\t\t\t\t\t\t=Newt\tdesign",
    "\t\t\t",
    "A2\tBrick\t2022\tLinux\tBasic\t8\t128",
  ].join("\n")
  expect to_csv(with_sheet(empty_fleet(0), pasted)).lines()[1..] == [
    `Zoë,Design,no,A1,"Book 14""",2025,macOS,Fast,16,1000,no,yes,no,no`,
    `"'=Newt","Design","no","","","","","","","","","","",""`,
    ",,,A2,Brick,2022,Linux,Basic,8,128,no,no,no,no",
  ]
}

test "someone who is known keeps what the sheet doesn't mention" {
  var team = two_model_office(0)
  eve = person_named(team, "Eve")
  team.save_person(eve, Person { ..team.people[eve], is_urgent: true, standing: :promised_any })
  updated = with_sheet(team, "{header}\nEve,Eve's role,Eve-1,Old 16,2024,Windows,Standard,32,256")
  expect updated.people == team.people and updated.laptops.size == 3
  expect updated.laptops[laptop_tagged(team, "Eve-1")].specs.memory == 32
}

test "a mistake is reported with its line" {
  expect problem_with("") == "There are no rows under the headings."
  expect problem_with("Kit,Sales\nLou,") == "Line 3: Role is missing."
  expect problem_with("Kit,Sales\n\nkit,Sales") == "Line 4: “kit” is on an earlier line too."
  expect problem_with("Kit,Sales,,Brick") == "Line 2: Tag is missing."
  expect problem_with(",,A1,Brick,22")
    == "Line 2: Year is “22”, but has to be a year, such as 2024."
  expect problem_with(",,A1,Brick,2022,Linux,i5,8,128").starts_with("Line 2: Processor is “i5”")
  expect problem_with(",,A1,Brick,2022,Linux,Top,-8,128").starts_with("Line 2: Memory is “-8”")
}

test "no cells can cause a panic" (cells: List<Text>) { _ = problem_with(cells.join(",")) }

const eves_laptop = "Eve-1,Old 16,2024,Windows,Standard,16,256"

test "a sheet that doesn't say who has its laptops is refused, and doesn't put them in stock" {
  expect problem_in("{header.replace("Person", "User")}\nEve,Sales,{eves_laptop}")
    == "The first row has no column named Person. It's needed even if every laptop is in stock."
  expect problem_in("{header},Person\nEve,Sales,{eves_laptop},")
    == "The first row has two columns named Person."
}

test "a laptop isn't dropped because its tag and model have other headings" {
  expect problem_in("{header.replace("Tag,Model", "Asset,Type")}\nKit,Sales,{eves_laptop}")
    == "Line 2: Tag is missing."
}

test "a name isn't cut short at a comma" {
  expect problem_in("Person,Role\nLou,Sales\nSmith, Jo,Sales")
    == "Line 3: There are more cells than headings. Put quotes round a cell that has a comma in it."
  expect problem_in("Person,Role,\nSmith, Jo,Sales,yes").starts_with("Line 2: There are more cells")
  expect problem_in("Person,Role\nLou,Sales,,") == "none"
  expect problem_in("Person,Role,\nSmith, Jo,Sales").starts_with("Line 2: “Sales” has no heading.")
}

test "a row that has only been filled down with no is as good as a blank one" {
  expect with_sheet(
    two_model_office(0),
    "Person,Role,Urgent,Faulty\nEve,Eve's role,no,N\n,,no,false",
  ) == two_model_office(0)
  expect problem_in("Person,Faulty\n,no") == "There are no rows under the headings."
  expect problem_in("Person,Faulty\n,yes") == "Line 2: Tag is missing."
  expect problem_in("Person,Role,Model\nEve,Sales,no") == "Line 2: Tag is missing."
}

test "a no-break space doesn't hide a heading, or become part of a name" {
  team = with_sheet(two_model_office(0), "{header},Faulty\u{a0}\nEve\u{a0},Sales,{eves_laptop},yes")
  laptop = team.laptops[laptop_tagged(team, "Eve-1")]
  expect laptop.is_faulty and laptop.holder == person_named(team, "Eve")
}

const k1 = "K1,Old 16,2027,Windows,Standard,16,256"

// Whether K1 is marked after a row for it. `cell` is none if the sheet has no Wiped column.
fn is_wiped_after(was_wiped: Bool, person: Str, cell: Str?) -> Bool {
  var team = cupboard()
  set_wiped(edit team, "K1", was_wiped)
  row = "{person},Sales,{k1}"
  sheet = if cell is some(wiped) { "{header},Wiped\n{row},{wiped}" } else { "{header}\n{row}" }
  with_sheet(team, sheet).laptops[laptop_tagged(team, "K1")].is_wiped
}

test is_wiped_after {
  false, "", "yes"  => true
  false, "", "X"    => true
  false, "", none   => false
  true, "", none    => true
  true, "", "no"    => false
  true, "", ""      => false
  true, "Kit", "no" => false
  true, "Kit", none => false
}

test "Wiped has to be yes or no, and can't be yes for a laptop that someone has" {
  expect problem_in("{header},Wiped\n,,{k1},maybe")
    == "Line 2: Wiped is “maybe”, but has to be yes or no."
  expect problem_in("{header},Wiped\n,,{k1},yes\nEve,Sales,{eves_laptop},yes")
    == "Line 3: Eve has Eve-1, and only a laptop in stock can be marked as already wiped."
}

test "the last column says which laptops are marked, and reads back" {
  var team = cupboard()
  set_wiped(edit team, "K1", true)
  expect table_of(team).map(row => "{row[3]} {row[row.size - 1]}")
    == ["Tag Wiped", "E1 no", "A1 no", "S1 no", "K1 yes"]
  expect with_only_sheet(cupboard(), to_csv(team)) == team
}

// What may have happened to a column of someone's spreadsheet.
type Slip = removed | renamed | repeated_blank | padded

fn table_of(team: Fleet) -> List<List<Text>> {
  var reader = csv.reader(to_csv(team), ','), rows = List<List<Text>>()
  while reader.next() { rows.push(reader.row.map(cell => "{cell}")) }

  rows
}

fn with_slips(take rows: List<List<Text>>, slips: Map<Int, Slip>) -> List<List<Text>> {
  for at in reverse 0..rows[0].size {
    slip = slips.get(at) else continue
    for line, edit row in rows {
      match slip {
        :removed => _ = row.remove(at)
        :renamed => if line == 0 { row[at] = "Other" }
        :repeated_blank => row.push(if line == 0 { copy row[at] } else { "" })
        :padded => row[at] = "\u{a0}{row[at]} \u{a0}"
      }
    }
  }

  rows
}

test "whatever happened to its columns, a sheet is read rightly or refused" (
  seed: u32,
  slips: [(u8, Slip)],
) {
  team = varied_fleet(seed, 5)
  original = table_of(team)
  made = Map.of(slips[..min(slips.size, 4)], ((at, slip)) => (Int(at) % original[0].size, slip))
  rows = with_slips(original, made)
  sheet = rows.map(row => row.join("\t")).join("\n")
  nobody = empty_fleet(0)
  (updated, fresh) = (with_sheet(team, sheet), with_sheet(nobody, sheet)) catch _ {
    expect made.any((_, slip) => slip != :padded)
    return
  }

  // The sheet says nothing new, so nobody's laptop, role or urgency may change.
  expect updated == team

  // A fleet that starts empty has all that's left of the sheet, and who holds each laptop.
  read_back = table_of(fresh)
  for at, heading in original[0] {
    if heading == "Person" or rows[0].any(it => unicode.trim(it) == heading) {
      expect read_back.map(row => row[at]) == original.map(row => row[at])
    }
  }
}

// Each person's promise or exclusion, by names and tags in lower case.
fn decided_in(team: Fleet) -> Map<Text, Text> {
  Map.of(
    team.people.values(),
    person => (
      person.name.lower_ascii(),
      match person.standing {
        :promised(:used(id)) => team.laptops[id].tag.lower_ascii()
        :promised(:new(id)) => "new {team.models[id].name}"
        :promised_any => "any"
        :excluded => "excluded"
        :open => ""
      },
    ),
  )
}

// What may have happened to a row since the fleet was last imported.
type Revision = same | dropped | in_capitals | retagged | without_laptop

test "no import takes a promise or an exclusion from someone who stays" (
  seed: u32,
  revisions: [Revision],
  replaces: Bool,
) {
  team = varied_fleet(seed, 30)
  table = table_of(team)
  var rows: List<List<Text>> = [["Newt", "Sales"]], rng = random.new(seed)
  for index, row in table[1..] {
    match revisions.get(index % max(1, revisions.size)) else :same {
      :same => rows.push(row)
      :dropped => {}
      :in_capitals => rows.push(row.map(cell => cell.upper_ascii()))
      :retagged if row[3] != "" => rows.push(row[..3] + ["New {index}"] + row[4..])
      :retagged | :without_laptop => rows.push(row[..3])
    }
  }

  rng.shuffle(edit rows)
  sheet = (table[..1] + rows).map(row => row.join("\t")).join("\n")
  imported = if replaces { with_only_sheet(team, sheet) } else { with_sheet(team, sheet) }

  (names, tags) =
    (rows.map(row => row[0].lower_ascii()), rows.filter_map(row => row.get(3)?.lower_ascii()))
  var expected = decided_in(team)
  if replaces {
    expected.retain((name, _) => names.has(name))
    lost =
      team.laptops.map((_, laptop) => laptop.tag.lower_ascii()).filter(tag => not tags.has(tag))
    for _, edit decided in expected {
      if lost.has(decided) { decided = "any" }
    }
  }

  expected["newt"] = ""
  expect decided_in(imported) == expected
}

// A cell for each kind of column. None of them says what the office has already.
const news: List<(Text, Text)> = [
  ("Person", "Eve"),
  ("Role", "Pilot"),
  ("Tag", "X9"),
  ("Model", "Brick"),
  ("Year", "2022"),
  ("System", "Linux"),
  ("Processor", "Top"),
  ("Memory", "12"),
  ("Storage", "64"),
  ("Urgent", "yes"),
  ("Graphics", "yes"),
  ("Light", "yes"),
  ("Faulty", "yes"),
  ("Wiped", "yes"),
  ("", "broken"),
  ("Desk", "4"),
  ("", "lost"),
]

fn sheet_with(filled: Set<Int>) -> Text {
  row = List.filled_by(news.size, at => if filled.has(at) { news[at].1 } else { "" })
  "{news.map(((heading, _)) => heading).join(",")}\n{row.join(",")}\nSal,Sal's role"
}

fn imported(sheet: Str, replaces: Bool) -> Fleet? {
  team = two_model_office(0)
  (if replaces { with_only_sheet(team, sheet) } else { with_sheet(team, sheet) }) catch _ {
    return none
  }
}

test "every cell that's filled in makes a difference, or is refused, or is named in a warning" (
  has_person: Bool,
  has_laptop: Bool,
  others: [u8],
  replaces: Bool,
) with Intl = messages.English {} {
  expect Column.all.all(column => news.any(((heading, _)) => heading == column.heading))
  var filled = Set.of(others[..min(others.size, 2)].map(at => Int(at) % news.size))
  for at in 0..9 {
    if (if at < 2 { has_person } else { has_laptop }) { filled.add(at) }
  }

  result = imported(sheet_with(filled), replaces) else return
  warned = warnings_for(sheet_with(filled)).join(" ")
  for at in filled {
    var fewer = copy filled
    fewer.swap_remove(at)
    expect imported(sheet_with(fewer), replaces) != result
      or (news[at].0 != "" and warned.contains(news[at].0))
  }
}

test "rows that ditto marks swallow get a warning, whichever column they're in"
    with Intl = messages.English {} {
  at = each(0..3)
  var rows: List<List<Text>> = [
    ["Person", "Role"],
    ["Kit", "Sales"],
    ["Lou", "Sales"],
    ["Max", "Sales"],
  ]
  for line, edit row in rows { row.insert(at, ["Team", "North", "\"", "\""][line]) }

  sheet = rows.map(row => row.join("\t")).join("\n")
  expect with_sheet(two_model_office(0), sheet).people.size == 3 + 2
  expect warnings_for(sheet)
    .any(it => it.starts_with("Quotes on line 3 made one cell of several lines"))
}
