// Dates that are typed a key at a time, in Chromium and in US English.
import test_tabs { BrowserTab, css }
import ../pages { first_three, go_to, jobs_left, open_with, saved_text, wait_for_plan }
import ../rules/fixtures { march_office }

with test_tabs

const rest_from = "Plan the rest from"
const first_day = "First day The new laptops have arrived by then."

fn open_with_a_set_up() -> BrowserTab {
  tab = open_with(march_office())
  go_to(tab, "Work sheets")
  tab.click(first_three[0])
  wait_for_plan(tab)
  tab
}

fn click_month(tab: BrowserTab, field: Str) {
  tab.point_at(field, 20.0, tab.bounding_box(field).height / 2.0)
  tab.pointer_down()
  tab.pointer_up()
}

fn click_elsewhere(tab: BrowserTab) {
  tab.click(css("h1"))
  wait_for_plan(tab)
}

fn type_date(tab: BrowserTab, field: Str, digits: Str) {
  click_month(tab, field)
  for digit in digits.chars { tab.press("{digit}") }

  click_elsewhere(tab)
}

// The ticket's case 1.
test "a date that's refused leaves every job where it was, and is no step for Undo" {
  set_time_limit(120s)
  tab = open_with_a_set_up()
  (before, jobs) = (saved_text(tab), jobs_left(tab))
  type_date(tab, rest_from, "12152026")
  expect tab.is_visible("The rest can't be planned from before the first day.")
  expect jobs_left(tab) == jobs and saved_text(tab) == before
  expect tab.value(rest_from) == "2027-03-08"
  if each(true, false) {
    tab.reload()
    expect jobs_left(tab) == jobs and tab.value(rest_from) == "2027-03-08"
  } else {
    tab.click("Undo")
    expect jobs_left(tab).size == 7
  }
}

// The ticket's case 2.
test "the date that's typed next is taken, as one step for Undo" {
  set_time_limit(120s)
  tab = open_with_a_set_up()
  jobs = jobs_left(tab)
  for digits in ["12152026", "03092027"] { type_date(tab, rest_from, digits) }

  expect jobs_left(tab) == [
    "09 Sam 09:00 Give Eve a new Big",
    "09 Sam 09:30 Wipe E1 (Old 16)",
    "09 Sam 12:45 Give Ana E1 (Old 16)",
    "09 Sam 13:15 Wipe A1 (Old 8)",
    "09 Sam 16:30 Give Sal A1 (Old 8)",
    "10 Sam 09:00 Wipe S1 (Old 4)",
  ]
  expect tab.count(css(".controls [role=alert]")) == 0
  tab.click("Undo")
  expect jobs_left(tab) == jobs and tab.is_checked(first_three[0])
  expect tab.value(rest_from) == "2027-03-08"
}

test "a first day that's only passed on the way to another doesn't erase the date for the rest" {
  set_time_limit(120s)
  var team = march_office()
  team.workshop.first_day = team.workshop.date_of(-14)
  tab = open_with(team)
  go_to(tab, "Work sheets")
  type_date(tab, rest_from, "0308")
  go_to(tab, "Time and settings")
  type_date(tab, first_day, "0301")
  expect tab.value(first_day) == "2027-03-01"
  expect jobs_left(tab)[0] == "08 Sam 09:00 Set up a new Big"
}
