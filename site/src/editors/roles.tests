import test_tabs
import ../pages { cells, open_with }
import ../rules/fixtures { two_model_office }

with test_tabs

test "every need of a new role is saved, and is there when it's opened again" {
  tab = open_with(two_model_office(0))
  tab.click("Roles")
  tab.click("Add a role")
  tab.type("Name", "Artist")
  tab.type("Oldest allowed (years)", "2")
  tab.type("System", "macOS")
  tab.type("Slowest processor", "Fast")
  tab.click("Needs a graphics card")
  tab.click("Save")
  tab.click("Artist")
  tab.click("Save")
  expect cells(tab, "Artist")
    == "Artist|macOS · Fast processor · 8 GB memory · 256 GB storage"
      + " · Graphics card · Up to 2 years old|0|0"
}

test "lowering a role's needs means that its people no longer need anything" {
  tab = open_with(two_model_office(0))
  tab.click("Roles")
  expect cells(tab, "Eve's role") == "Eve's role|32 GB memory|1|1"
  tab.click("Eve's role")
  tab.type("Least memory (GB)", "16")
  tab.click("Save")
  expect cells(tab, "Eve's role") == "Eve's role|16 GB memory|1|0"
}

test "a role that someone has can't be removed" {
  tab = open_with(two_model_office(0))
  tab.click("Roles")
  tab.click("Eve's role")
  tab.click("Remove")
  expect tab.screen().contains("Some people still have this role.") and tab.is_visible("Edit role")
}
