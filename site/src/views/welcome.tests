import test_tabs { BrowserTab, css, open_tab }
import ../pages { import_people, wait_for_plan }

with test_tabs

const own_people = ["Eve,Engineer,E1,16", "Ana,Analyst,A1,8", "Sal,Sales,S1,4"]

const notice =
  "The roles, models, budget and technicians came from the made-up example, and need checking."

const dismiss = "Dismiss the notice about the example"

// How many of the three screens that show the plan have the notice. This ends on Chains.
fn screens_with_notice(tab: BrowserTab) -> Int {
  [Screen.sheets, :purchases, :chains].count(screen => {
    tab.click(screen.label)
    wait_for_plan(tab)
    tab.is_visible(notice)
  })
}

fn set_budget(tab: BrowserTab, budget: Str) {
  tab.type("Budget", budget)
  tab.press("enter")
}

test "what an import leaves of the example has a notice, until that's dismissed" {
  tab = open_tab("/")
  import_people(tab, own_people, replaces: true)
  expect screens_with_notice(tab) == 3
  set_budget(tab, "2000")
  tab.reload()
  expect screens_with_notice(tab) == 3
  tab.click(dismiss)
  expect screens_with_notice(tab) == 0
  tab.reload()
  expect screens_with_notice(tab) == 0
}

test "a fleet that began empty has no such notice" {
  tab = open_tab("/")
  wait_for_plan(tab)
  tab.click("Plan for your own fleet")
  import_people(tab, own_people, replaces: true)
  tab.click("Replace")
  expect screens_with_notice(tab) == 0
  tab.click("People")
  expect tab.is_visible("Eve")
}
