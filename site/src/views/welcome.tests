import json
import test_tabs { BrowserTab, open_tab }
import ../document { Document }
import ../pages { import_sheet, open_copy, open_on, save_copy, set_budget, sheet_of, wait_for_plan }
import ../rules/fixtures { one_model_office }

with test_tabs

const own_people = ["Eve,Engineer,E1,16", "Ana,Analyst,A1,8", "Sal,Sales,S1,4"]

const notice =
  "The roles, models, budget and technicians came from the made-up example, and need checking."

const dismiss = "Dismiss the notice about the example"

// How many of the three screens that show the plan have the notice. This ends on Chains.
fn screens_with_notice(tab: BrowserTab) -> Int {
  [Screen.sheets, :purchases, :chains].count(screen => {
    tab.click(screen.label)
    wait_for_plan(tab)
    tab.is_visible(notice)
  })
}

test "what an import leaves of the example has a notice, until that's dismissed" {
  tab = open_tab("/")
  import_sheet(tab, sheet_of(own_people), replaces: true)
  expect screens_with_notice(tab) == 3
  set_budget(tab, "2000")
  tab.reload()
  expect screens_with_notice(tab) == 3
  tab.click(dismiss)
  expect screens_with_notice(tab) == 0
  tab.reload()
  expect screens_with_notice(tab) == 0
}

test "a fleet that began empty has no such notice" {
  tab = open_tab("/")
  wait_for_plan(tab)
  tab.click("Plan for your own fleet")
  import_sheet(tab, sheet_of(own_people), replaces: true)
  tab.click("Replace")
  expect screens_with_notice(tab) == 0
  tab.click("People")
  expect tab.is_visible("Eve")
}

type Deed = replace_rows | add_rows | change_budget | reopen_copy | dismiss_notice | start_empty

fn carry_out(tab: BrowserTab, deed: Deed) {
  match deed {
    :replace_rows => import_sheet(tab, sheet_of(own_people), replaces: true)
    :add_rows => import_sheet(tab, sheet_of(own_people), replaces: false)
    :change_budget => if tab.is_visible("Budget") { set_budget(tab, "900") }
    :reopen_copy => {
      saved = save_copy(tab)
      carry_out(tab, :start_empty)
      open_copy(tab, saved)
    }
    :dismiss_notice => if tab.is_visible(dismiss) { tab.click(dismiss) }
    :start_empty => {
      tab.click("More")
      tab.click("Start with an empty fleet")
    }
  }

  if deed is :replace_rows | :reopen_copy | :start_empty { tab.click("Replace") }
}

test "after any import into the example, the notice stays just until it's dismissed or replaced" {
  set_time_limit(5m)

  // A small fleet stands in for the example, since it's planned at every step.
  tab = open_on(json.encode(Document { fleet: one_model_office(), is_example: true }))

  var is_unchecked = true
  for deed in [
    each<Deed>(:replace_rows, :add_rows),
    each(Deed.all),
    each<Deed>(:replace_rows, :add_rows, :reopen_copy),
  ] {
    carry_out(tab, deed)
    if deed is :dismiss_notice | :start_empty { is_unchecked = false }
    expect screens_with_notice(tab) == (if is_unchecked { 3 } else { 0 })
  }
}

test "the notice is printed with the purchase list, without its button" {
  tab = open_tab("/")
  import_sheet(tab, sheet_of(own_people), replaces: true)
  tab.click("Purchases")
  wait_for_plan(tab)
  tab.set_printing(true)
  expect tab.is_visible(notice) and not tab.is_visible(dismiss)
}
