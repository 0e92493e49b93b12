import json
import test_tabs { BrowserTab, css, open_tab }
import ../pages {
  headline, import_sheet, open_copy, open_import, open_with, set_budget, wait_for_plan,
}
import ../planner/planner
import ../rules/fixtures {
  add_person, laptop_tagged, one_model_office, person_named, two_model_office,
}
import ../rules/records { Laptop }
import ../rules/specs { Needs }

with test_tabs

test "a change says who gained or lost, and can be undone and redone" {
  tab = open_with(two_model_office(2000))
  expect tab.is_disabled("Undo")
  set_budget(tab, "900")
  expect tab.is_visible("The plan now helps 1 for $800. Now waiting: Eve and Ana.")

  tab.click("Undo")
  expect headline(tab) == "1 new laptop helps 3 of 3 people"
  expect tab.is_visible("The plan now helps 3 for $2,000. No longer waiting: Eve and Ana.")
  expect tab.is_disabled("Undo")
  tab.click("Redo")
  expect headline(tab) == "1 new laptop helps 1 of 3 people"
}

test "a change that leaves many waiting names three, and counts the others" {
  var team = one_model_office()
  team.policy.budget = 6000
  for name in ["Kit", "Lou"] { add_person(edit team, name, Needs { memory: 8 }, none) }

  tab = open_with(team)
  set_budget(tab, "0")
  expect tab.is_visible("The plan now helps 0 for $0. Now waiting: Eve, Ana, Sal, and 2 more.")
}

test "the keyboard undoes and redoes" {
  tab = open_with(two_model_office(2000))
  tab.click("Pin chain 1")
  tab.press("ctrl+z")
  expect tab.count(css(".decision")) == 0
  tab.press("ctrl+shift+z")
  expect tab.count(css(".decision")) == 3
}

test "of two quick changes, the plan follows the later" {
  tab = open_with(two_model_office(2000))
  for budget in ["0", "900"] {
    tab.type("Budget", budget)
    tab.press("enter")
  }

  expect headline(tab) == "1 new laptop helps 1 of 3 people"
}

test "two tabs keep each other's changes, and neither can undo the other's" {
  first = open_with(two_model_office(2000))
  second = open_tab("/")
  wait_for_plan(second)
  first.click("Open Ana")
  second.click("Open Sal")
  first.click("Exclude")
  second.click("Exclude")
  expect headline(first) == "1 new laptop helps 1 of 3 people"
  expect first.texts(css(".decision b")) == ["Sal", "Ana"]
  expect first.is_disabled("Undo")
}

test "undoing a switch of fleets never shows the other fleet's chains" {
  tab = open_with(two_model_office(2000))
  tab.click("More")
  tab.click("Load the example")
  tab.click("Replace")
  wait_for_plan(tab)
  tab.click("Undo")
  expect not tab.is_visible("Priya Nair")
  expect headline(tab) == "1 new laptop helps 3 of 3 people"
  tab.click("Redo")
  expect not tab.is_visible("Eve")
  expect headline(tab) == "20 new laptops help 54 of 60 people"
}

// Eve's laptop goes to Ana in a chain, and the promise to Mo can't be kept.
fn office_with_promises(is_pinned: Bool) -> Fleet {
  var team = two_model_office(2000)
  add_person(edit team, "Mo", Needs { system: :mac }, none)
  team.set_standing(person_named(team, "Mo"), :promised_any)
  if is_pinned {
    for person, source in planner.make_plan(team).moves {
      team.set_standing(person, :promised(source))
    }
  }

  team
}

test "nothing that an outdated plan offers can change the fleet" {
  set_time_limit(120s)
  (is_pinned, clicks) = each<(Bool, List<Text>)>(
    (false, ["Pin chain 1"]),
    (true, ["Unpin chain 1"]),
    (false, ["Open Ana", "Pin this laptop"]),
    (false, ["Release the promise to Mo"]),
  )

  var team = office_with_promises(is_pinned)
  tab = open_with(team)
  for button in clicks[..clicks.size - 1] { tab.click(button) }

  // Another tab excludes someone, or makes an id mean another laptop.
  eves = laptop_tagged(team, "Eve-1")
  if each(some("Eve"), "Sal", "Mo", none) is some(name) {
    team.set_standing(person_named(team, name), :excluded)
  } else {
    team.save_laptop(eves, Laptop { ..team.laptops[eves], tag: "Another" })
  }

  newest = json.encode(Document { fleet: team })
  tab.store(:local, "hand-me-downs", newest, is_heard: each(true, false))
  tab.click(clicks[clicks.size - 1])
  wait_for_plan(tab)
  expect tab.stored(:local, "hand-me-downs") == newest
}

// A tab that's frozen, or in the browser's back/forward cache, isn't told of another tab's save.
test "a tab that missed another's change doesn't erase it" {
  tab = open_with(two_model_office(2000))
  for budget in ["1000", "900"] {
    tab.type("Budget", budget)
    tab.press("enter")
  }

  tab.click("Undo")
  last_click = each("Undo", "Redo", "Import the rows", "Save")
  tab.click("People")
  if last_click == "Import the rows" {
    open_import(tab)
    tab.paste("Rows", "Person,Role\nKit,Sales")
  } else if last_click == "Save" {
    tab.click("Add a person")
    tab.type("Name", "Kit")
    tab.type("Role", "Eve's role")
  }

  var theirs = two_model_office(1000)
  add_person(edit theirs, "Newt", Needs {}, none)
  tab.store(:local, "hand-me-downs", json.encode(Document { fleet: theirs }), is_heard: false)
  tab.click(last_click)
  tab.reload()
  tab.click("People")
  expect tab.is_visible("Newt")
  expect tab.is_visible("Kit") == (last_click is "Import the rows" | "Save")
}

type Replacement = blank | example | saved_copy | imported

fn ask_for(tab: BrowserTab, way: Replacement) {
  match way {
    :blank | :example => {
      tab.click("More")
      tab.click(if way == :blank { "Start with an empty fleet" } else { "Load the example" })
    }
    :saved_copy => open_copy(tab, json.encode(Document { fleet: two_model_office(0) }))
    :imported => import_sheet(tab, "Person,Role\nKit,Sales", replaces: true)
  }
}

test "saved work is replaced only if someone agrees, whichever way that's asked for" {
  set_time_limit(120s)
  saved = json.encode(Document { fleet: two_model_office(2000), is_example: each(false, true) })
  tab = open_tab("/")
  tab.store(:local, "hand-me-downs", saved)
  wait_for_plan(tab)
  ask_for(tab, each(Replacement.all))
  expect tab.stored(:local, "hand-me-downs") == saved

  agrees = each(true, false)
  if agrees { tab.click("Replace") } else { tab.press("escape") }
  expect (tab.stored(:local, "hand-me-downs") != saved) == agrees
}
