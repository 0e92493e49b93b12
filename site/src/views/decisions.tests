import test_tabs { BrowserTab, css, role }
import ../pages {
  decisions, downloaded_inventory, go_to, headline, import_sheet, jobs_left, open_copy, open_with,
  save_copy, wait_for_plan,
}
import ../rules/fixtures {
  crossed_fleet, laptop_tagged, one_model_office, person_named, two_model_office,
  with_everyone_promised,
}

with test_tabs

test "a chain is pinned and unpinned as a whole" {
  tab = open_with(two_model_office(2000))
  tab.click("Pin chain 1")
  wait_for_plan(tab)
  expect tab.texts(css(".decision b")) == ["Sal", "Eve", "Ana"]
  expect tab.texts(css(".decision .muted"))
    == ["Promised Ana-1 (Old 8)", "Promised a new Big", "Promised Eve-1 (Old 16)"]
  tab.click(each("Unpin chain 1", "Clear all"))
  expect tab.count(css(".decision")) == 0
}

test "a promise that the budget no longer covers is flagged until it's released" {
  var team = two_model_office(1000)
  team.set_standing(person_named(team, "Eve"), :promised_any)
  tab = open_with(team)
  expect tab.texts(css(".alert.danger p")) == [
    "The promise to Eve isn't kept. Promised any suitable laptop. "
      + "A new Big costs $2,000, and $200 is left. The page tries many plans, but not every one.",
  ]
  tab.click("Release the promise to Eve")
  wait_for_plan(tab)
  expect tab.count(css(".alert.danger")) == 0
}

test "no promise is called unaffordable when the dearer models would keep them all" {
  tab = open_with(with_everyone_promised(crossed_fleet(1, 2400)))
  expect tab.texts(css(".alert.danger p")) == []
  expect headline(tab) == "2 new laptops help 6 of 6 people"
  expect tab.texts(css(".figures dd"))[0] == "$2,400"
}

test "wherever an unkept promise is explained, the page says that it doesn't try every plan" {
  tab = open_with(with_everyone_promised(crossed_fleet(1, 2399)))
  expect headline(tab) == "2 new laptops help 5 of 6 people"
  expect tab.texts(css(".figures dd"))[0] == "$2,200"
  reason =
    "A new Mac Light costs $1,200, and $199 is left. The page tries many plans, but not every one."
  expect tab.texts(css(".alert.danger p"))
    == ["The promise to Mac recruit 1 isn't kept. Promised any suitable laptop. {reason}"]
  expect tab.texts(css(".waiter small")) == [reason]
  tab.click("Open Mac recruit 1")
  expect tab.texts(css(".verdict")) == ["The promise isn't kept. {reason}"]
}

test "it doesn't say so if the promised laptop is ruled out" {
  var team = one_model_office()
  team.set_standing(person_named(team, "Ana"), :promised(:used(laptop_tagged(team, "E1"))))
  team.set_standing(person_named(team, "Eve"), :excluded)
  expect open_with(team).texts(css(".alert.danger p"))
    == ["The promise to Ana isn't kept. Promised E1 (Old 16). Eve has it, and is excluded."]
}

test "a promise of the laptop that someone now holds is flagged as certain not to be kept" {
  tab = open_with(one_model_office())
  promise(tab, "Ana", "E1 (Old 16) from Eve")
  for button in ["Laptops", "E1"] { press(tab, button) }

  tab.type(css("[name=holder]"), "Ana")
  tab.click("Save")
  go_to(tab, "Chains")
  expect tab.texts(css(".alert.danger p"))
    == ["The promise to Ana isn't kept. Promised E1 (Old 16). They have it already."]
  expect headline(tab) == "1 new laptop helps 2 of 2 people"
  expect jobs_left(tab).filter_map(job => job.cut_text(" Give ").1.map(it => "{it}"))
    == ["Eve a new Big", "Sal A1 (Old 8)"]
}

test "clearing an exclusion brings someone back" {
  var team = two_model_office(2000)
  team.set_standing(person_named(team, "Eve"), :excluded)
  tab = open_with(team)
  expect tab.texts(css(".legend li")) == ["New laptop 1", "Hand-me-down 1", "Excluded 1"]
  tab.click("Clear for Eve")
  expect headline(tab) == "1 new laptop helps 3 of 3 people"
}

test "pinning a chain of the last plan doesn't undo an exclusion that was just made" {
  tab = open_with(two_model_office(2000))
  tab.click("Open Ana")
  tab.click("Exclude")
  tab.click("Pin chain 1")
  wait_for_plan(tab)
  expect tab.texts(css(".decision")) == ["Ana Excluded"]
  expect tab.has_text(css("body"), "The plan was being updated, so nothing was changed.")
}

fn press(tab: BrowserTab, button: Str) {
  wait_for_plan(tab)
  tab.click(button)
}

fn promise(tab: BrowserTab, name: Str, choice: Str) {
  press(tab, "Open {name}")
  tab.press_in("Promise them a laptop", "down")
  tab.click(role(:option, choice))
}

type Interlude = reload | saved_copy | edited | imported | replaced

// None of these is about promises, so none may change what Unpin does.
fn go_through(tab: BrowserTab, interlude: Interlude) {
  match interlude {
    :reload => tab.reload()
    :saved_copy => {
      saved = save_copy(tab)
      tab.click("Clear all")
      open_copy(tab, saved)
      tab.click("Replace")
    }
    :edited => {
      press(tab, "Open Sal")
      tab.click("Edit")
      tab.click("Urgent: help them before others")
      tab.click("Save")
    }
    :imported | :replaced => {
      import_sheet(tab, downloaded_inventory(tab), replaces: interlude == :replaced)
      if interlude == :replaced { tab.click("Replace") }
      tab.click("Chains")
    }
  }
}

test "Unpin leaves the promises that were made before Pin" {
  set_time_limit(120s)
  var team = one_model_office()
  team.set_standing(person_named(team, "Sal"), :promised_any)
  team.set_standing(person_named(team, "Ana"), :promised(:used(laptop_tagged(team, "E1"))))
  tab = open_with(team)
  tab.click("Pin chain 1")
  go_through(tab, each(Interlude.all))
  press(tab, "Unpin chain 1")
  expect decisions(tab) == ["Ana Promised E1 (Old 16)", "Sal Promised any suitable laptop"]
}

test "Unpin leaves a promise that was changed after Pin" {
  tab = open_with(one_model_office())
  tab.click("Pin chain 1")
  promise(tab, "Sal", "any suitable laptop")
  promise(tab, "Sal", "A1 (Old 8) from Ana")
  press(tab, "Unpin chain 1")
  expect decisions(tab) == ["Sal Promised A1 (Old 8)"]
}

test "Unpin releases a whole chain that was promised one by one" {
  tab = open_with(one_model_office())
  promise(tab, "Eve", "a new Big")
  promise(tab, "Ana", "E1 (Old 16) from Eve")
  promise(tab, "Sal", "A1 (Old 8) from Ana")
  expect decisions(tab).size == 3
  press(tab, "Unpin chain 1")
  expect decisions(tab) == []
}
