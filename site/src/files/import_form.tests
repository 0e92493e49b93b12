import test_tabs { BrowserTab, css, open_tab }
import ../pages { cells, open_with, wait_for_plan }
import ../rules/fixtures { office }

with test_tabs

fn open_import() -> BrowserTab {
  tab = open_with(office(0))
  tab.click("People")
  tab.click("Import")
  tab
}

test "pasted rows are added, with a reminder about a new role" {
  tab = open_import()
  tab.paste("Rows", "Person\tRole\nKit\tSales")
  tab.click("Import the rows")
  expect cells(tab, "Kit") == "Kit|Sales||No laptop|Still waiting|"
  expect tab.is_visible("The fleet has 4 people and 3 laptops.")
  expect tab.is_visible("Under Roles, enter the needs of Sales.")
}

test "a dropped file can replace everyone, as one step to undo" {
  tab = open_import()
  tab.add_file("staff.csv", "text/csv", "Person,Role\nKit,Sales".bytes)
  tab.drop_files(css(".drop-zone"), ["staff.csv"])
  tab.click("Replace the people and laptops that are here")
  tab.click("Import the rows")
  tab.click("Replace")
  expect tab.texts(css(".row-link")) == ["Kit"]
  tab.click("Undo")
  expect tab.texts(css(".row-link")) == ["Ana", "Eve", "Sal"]
}

test "one bad row stops the whole import" {
  tab = open_import()
  tab.paste("Rows", "Person,Role\nKit,Sales\nLou,")
  tab.click("Import the rows")
  expect tab.is_visible("Line 3: Role is missing.")
  tab.click("Cancel")
  expect tab.texts(css(".row-link")) == ["Ana", "Eve", "Sal"]
}

test "the page names each column that it didn't read" {
  tab = open_import()
  tab.paste("Rows", "Person,Role,Urgent?,Desk,\nKit,Sales,yes,4,")
  tab.click("Import the rows")
  expect tab.is_visible(
    "These headings aren't known, so their cells were left out: “Urgent?” and “Desk”."
  )
}

test "an import doesn't erase someone who was added to the example, without asking" {
  tab = open_tab("/")
  wait_for_plan(tab)
  tab.click("People")
  tab.click("Add a person")
  tab.type("Name", "Aaron")
  tab.type("Role", "Sales")
  tab.click("Save")
  tab.click("Import")
  tab.paste("Rows", "Person,Role\nKit,Sales")
  tab.click("Import the rows")
  expect tab.is_visible("Aaron")
  expect tab.has_text(css("body"), "Their promises and exclusions go too")
}

test "the untouched example is replaced with no question" {
  tab = open_tab("/")
  tab.click("People")
  tab.click("Import")
  tab.paste("Rows", "Person,Role\nKit,Sales")
  tab.click("Import the rows")
  expect tab.texts(css(".row-link")) == ["Kit"]
}

test "the pasted rows are still there if a replacement is declined" {
  tab = open_import()
  tab.paste("Rows", "Person,Role\nKit,Sales")
  tab.click("Replace the people and laptops that are here")
  tab.click("Import the rows")
  tab.press("escape")
  tab.click("Replace the people and laptops that are here")
  tab.click("Import the rows")
  expect tab.texts(css(".row-link")) == ["Ana", "Eve", "Kit", "Sal"]
}
