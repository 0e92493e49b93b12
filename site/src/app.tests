import test_tabs { css, open_tab }
import ./rules/fixtures { two_model_office }
import ./views/screens { Screen }
import ./pages { headline, open_begun, open_with, saved_text, wait_for_plan }

with test_tabs

test "a first visit shows a plan for the example company" {
  tab = open_tab("/")
  wait_for_plan(tab)
  expect tab.texts(css("h1")) == ["20 new laptops help 54 of 60 people"]
}

test "a newcomer can go from an empty fleet to a plan" {
  tab = open_tab("/")
  wait_for_plan(tab)
  tab.click("Plan for your own fleet")
  wait_for_plan(tab)
  tab.click("Enter the people")
  tab.click("Add a role first")
  tab.type("Name", "Sales")
  tab.click("Save")
  tab.click("Add a person")
  tab.type("Name", "Kit")
  tab.type("Role", "Sales")
  tab.click("Save")
  tab.click("Models")
  tab.click("Add a model")
  tab.type("Name", "Wren")
  tab.type("Price (USD)", "900")
  tab.click("Save")
  tab.click("Chains")
  expect headline(tab) == "Buying nothing helps 0 of 1 person"
  tab.type("Budget", "900")
  tab.press("enter")
  expect headline(tab) == "1 new laptop helps 1 of 1 person"
}

test "the page says so if what was saved can't be read" {
  tab = open_tab("/")
  tab.store(:local, "hand-me-downs", "nonsense")
  tab.reload()
  wait_for_plan(tab)
  expect tab.has_text(css(".alert.warning"), "can't be read")
}

test "the page says so if the saved progress doesn't fit its fleet" {
  tab = open_begun()
  damaged = (saved_text(tab) else "").replace(`"budget":2000.00`, `"budget":5.00`)
  tab.store(:local, "hand-me-downs", damaged)
  tab.reload()
  wait_for_plan(tab)
  expect tab.has_text(css(".alert.warning"), "can't be read")
}

test "every screen fits a phone" {
  tab = if each(false, true) { open_begun() } else { open_with(two_model_office(2000)) }
  tab.resize(360, 800)
  for screen in Screen.all {
    tab.click(screen.label)
    expect not tab.overflows_horizontally(css("html"))
  }
}

test "no run of clicks and typing breaks a screen" {
  set_time_limit(5m)
  tab = open_with(two_model_office(2000))
  tab.click(each(Screen.all).label)
  tab.run_random_steps(25)
}

test "no run of clicks and typing breaks a screen once the rollout has begun" {
  set_time_limit(5m)
  tab = open_begun()
  tab.click(each("Work sheets", "Chains", "Purchases"))
  tab.run_random_steps(25)
}
