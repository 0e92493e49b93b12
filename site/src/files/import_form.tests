import json
import test_tabs { BrowserTab, css, open_tab }
import ../document { read_copy }
import ../pages {
  cells, decisions, headline, import_sheet, open_import, open_with, replace_box, saved_text,
  sheet_of, wait_for_plan,
}
import ../rules/fixtures { laptop_tagged, one_model_office, person_named, two_model_office }
import ../rules/fleet { Fleet }
import ../rules/records { Laptop }

with test_tabs

test "pasted rows are added, with a reminder about a new role" {
  tab = open_with(two_model_office(0))
  import_sheet(tab, "Person\tRole\nKit\tSales")
  expect cells(tab, "Kit") == "Kit|Sales||No laptop|Still waiting|"
  expect tab.is_visible("The fleet has 4 people and 3 laptops.")
  expect tab.is_visible("Under Roles, enter the needs of Sales.")
}

test "a dropped file can replace everyone, as one step to undo" {
  tab = open_with(two_model_office(0))
  open_import(tab)
  tab.add_file("staff.csv", "text/csv", "Person,Role\nKit,Sales".bytes)
  tab.drop_files(css(".drop-zone"), ["staff.csv"])
  tab.click(replace_box)
  tab.click("Import the rows")
  tab.click("Replace")
  expect tab.texts(css(".row-link")) == ["Kit"]
  tab.click("Undo")
  expect tab.texts(css(".row-link")) == ["Ana", "Eve", "Sal"]
}

test "one bad row stops the whole import" {
  tab = open_with(two_model_office(0))
  import_sheet(tab, "Person,Role\nKit,Sales\nLou,")
  expect tab.is_visible("Line 3: Role is missing.")
  tab.click("Cancel")
  expect tab.texts(css(".row-link")) == ["Ana", "Eve", "Sal"]
}

test "the page names each column that it didn't read" {
  tab = open_with(two_model_office(0))
  import_sheet(tab, "Person,Role,Urgent?,Desk,\nKit,Sales,yes,4,")
  expect tab.is_visible(
    "These headings aren't known, so their cells were left out: “Urgent?” and “Desk”."
  )
}

test "an import doesn't erase someone who was added to the example, without asking" {
  tab = open_tab("/")
  wait_for_plan(tab)
  tab.click("People")
  tab.click("Add a person")
  tab.type("Name", "Aaron")
  tab.type("Role", "Sales")
  tab.click("Save")
  import_sheet(tab, "Person,Role\nKit,Sales")
  expect tab.is_visible("Aaron")
  expect tab.has_text(
    css("body"),
    "Anyone who is in the new rows keeps their promise or exclusion.",
  )
  expect tab.has_text(css("body"), "Everyone else goes, with their promises and exclusions.")
}

test "the untouched example is replaced with no question" {
  tab = open_tab("/")
  import_sheet(tab, "Person,Role\nKit,Sales")
  expect tab.texts(css(".row-link")) == ["Kit"]
}

test "the pasted rows are still there if a replacement is declined" {
  tab = open_with(two_model_office(0))
  import_sheet(tab, "Person,Role\nKit,Sales", replaces: true)
  tab.press("escape")
  tab.click(replace_box)
  tab.click("Import the rows")
  expect tab.texts(css(".row-link")) == ["Ana", "Eve", "Kit", "Sal"]
}

const respelled_office = ["SAL,Sal's role,S1,4", "ana,Ana's role,A1,8", "Eve,Eve's role,e1,16"]

fn office_with_decisions() -> Fleet {
  var team = one_model_office()
  team.set_standing(person_named(team, "Sal"), :excluded)
  team.set_standing(person_named(team, "Ana"), :promised(:used(laptop_tagged(team, "E1"))))
  team
}

test "replacing everyone keeps an exclusion by name, and a promised laptop by its tag" {
  tab = open_with(office_with_decisions())
  import_sheet(tab, sheet_of(respelled_office), replaces: true)
  tab.click("Replace")
  expect decisions(tab) == ["SAL Excluded", "ana Promised e1 (Old)"]
  expect headline(tab) == "1 new laptop helps 2 of 3 people"
  tab.click("Work sheets")
  jobs = tab.texts(css(".work-sheet li"))
  expect jobs.size == 5 and not jobs.any(job => job.contains("SAL") or job.contains("S1"))
}

test "a promise outlasts its laptop's tag, an exclusion goes with its person, and Undo has both" {
  tab = open_with(office_with_decisions())
  import_sheet(tab, sheet_of(["ana,Ana's role,A1,8", "Eve,Eve's role,E2,16"]), replaces: true)
  tab.click("Replace")
  expect decisions(tab) == ["ana Promised any suitable laptop"]
  tab.click("People")
  expect cells(tab, "ana").ends_with("|Hand-me-down|E2 (Old)")
  tab.click("Undo")
  expect decisions(tab) == ["Ana Promised E1 (Old 16)", "Sal Excluded"]
}

test "what another tab decides while the page is asking is kept too" {
  tab = open_with(one_model_office())
  import_sheet(tab, sheet_of(respelled_office), replaces: true)
  theirs = json.encode(Document { fleet: office_with_decisions() })
  tab.store(:local, "hand-me-downs", theirs, is_heard: each(true, false))
  tab.click("Replace")
  expect decisions(tab) == ["SAL Excluded", "ana Promised e1 (Old)"]
}

test "a row that says something about a laptop, but has no tag, is refused" {
  tab = open_with(one_model_office())
  before = saved_text(tab)
  import_sheet(
    tab,
    each("Person,Role,Faulty\nEve,Engineer,yes", "Person,Role,Wiped\nEve,Engineer,maybe"),
  )
  expect tab.is_visible("Line 2: Tag is missing.") and saved_text(tab) == before
}

test "a no or a blank in such a row changes nothing" {
  var team = one_model_office()
  e1 = laptop_tagged(team, "E1")
  team.save_laptop(e1, Laptop { ..team.laptops[e1], is_faulty: each(false, true) })
  tab = open_with(team)
  import_sheet(tab, "Person,Role,Faulty\nEve,Engineer,no\nUla,Sales,")
  expect cells(tab, "Ula").starts_with("Ula|Sales||No laptop|")
  expect read_copy(saved_text(tab) else "")?.fleet.laptops == team.laptops
}

test "a cell under a blank heading is refused" {
  tab = open_with(one_model_office())
  import_sheet(tab, "Person,Role,\nEve,Eve's role,faulty")
  expect tab.has_text(css("dialog"), "Line 2: “faulty” has no heading.")
}

test "the page says that a role or an urgency was left out of a row with no person" {
  tab = open_with(one_model_office())
  laptop = "Old,2027,Windows,Standard,4,256"
  import_sheet(
    tab,
    [
      "Person,Role,Urgent,Tag,Model,Year,System,Processor,Memory,Storage",
      ",Sales,,K1,{laptop}",
      ",,no,K2,{laptop}",
      ",,yes,K3,{laptop}",
    ].join("\n"),
  )
  expect tab.is_visible("The fleet has 3 people and 6 laptops.")
  expect tab.is_visible(
    "A row with no Person is stock, so Role and Urgent were left out of lines 2 and 4."
  )
}

test "a quote that's never closed is refused, with its line" {
  tab = open_with(one_model_office())
  before = saved_text(tab)
  import_sheet(tab, "Person,Role\n\"Kit,Sales")
  expect tab.is_visible("That can't be read as a table: a quote isn't closed, on line 2.")
  expect saved_text(tab) == before
}

test "a file that isn't UTF-8 is refused, and leaves nothing to import" {
  tab = open_with(one_model_office())
  before = saved_text(tab)
  open_import(tab)
  tab.add_file("staff.csv", "text/csv", concat(["Person,Role\nZo", [u8(0xEB)], ",Sales"]))
  tab.drop_files(css(".drop-zone"), ["staff.csv"])
  expect tab.is_visible("That file isn't UTF-8 text.") and tab.is_disabled("Import the rows")
  expect saved_text(tab) == before
}
