// Dates that are typed a key at a time, or picked, in Chromium and in US English.
import json
import random
import test_tabs { BrowserTab, css }
import time { Date }
import ../document { Document, read_copy }
import ../pages { first_three, go_to, jobs_left, open_with, saved_text, wait_for_plan }
import ../rollouts { begin }
import ../rules/fixtures { one_model_office }
import ../rules/recording
import ../rules/workshop { StartDate }

with test_tabs

const rest_from = "Plan the rest from"
const first_day = "First day The new laptops have arrived by then."

fn open_with_a_set_up() -> BrowserTab {
  tab = open_with(one_model_office())
  go_to(tab, "Work sheets")
  tab.click(first_three[0])
  wait_for_plan(tab)
  tab
}

fn click_month(tab: BrowserTab, field: Str) {
  tab.point_at(field, 20.0, tab.bounding_box(field).height / 2.0)
  tab.pointer_down()
  tab.pointer_up()
}

fn click_elsewhere(tab: BrowserTab) {
  tab.click(css("h1"))
  wait_for_plan(tab)
}

fn type_date(tab: BrowserTab, field: Str, digits: Str) {
  click_month(tab, field)
  for digit in digits.chars { tab.press("{digit}") }

  click_elsewhere(tab)
}

// A picker changes the field with no key having been pressed in it.
fn pick(tab: BrowserTab, field: Str, day: Str) {
  tab.type(field, day)
  for event in ["pointerdown", "change"] { tab.fire_event(field, event) }
}

test "a date that's refused leaves every job where it was, and is no step for Undo" {
  set_time_limit(120s)
  tab = open_with_a_set_up()
  (before, jobs) = (saved_text(tab), jobs_left(tab))
  type_date(tab, rest_from, "12152026")
  expect tab.is_visible("The rest can't be planned from before the first day.")
  expect jobs_left(tab) == jobs and saved_text(tab) == before
  expect tab.value(rest_from) == "2027-03-08"
  if each(true, false) {
    tab.reload()
    expect jobs_left(tab) == jobs and tab.value(rest_from) == "2027-03-08"
  } else {
    tab.click("Undo")
    expect jobs_left(tab).size == 7
  }
}

test "the date that's typed next is taken, as one step for Undo" {
  set_time_limit(120s)
  tab = open_with_a_set_up()
  jobs = jobs_left(tab)
  for digits in ["12152026", "03092027"] { type_date(tab, rest_from, digits) }

  expect jobs_left(tab) == [
    "09 Sam 09:00 Give Eve a new Big",
    "09 Sam 09:30 Wipe E1 (Old 16)",
    "09 Sam 12:45 Give Ana E1 (Old 16)",
    "09 Sam 13:15 Wipe A1 (Old 8)",
    "09 Sam 16:30 Give Sal A1 (Old 8)",
    "10 Sam 09:00 Wipe S1 (Old 4)",
  ]
  expect tab.count(css(".controls [role=alert]")) == 0
  tab.click("Undo")
  expect jobs_left(tab) == jobs and tab.is_checked(first_three[0])
  expect tab.value(rest_from) == "2027-03-08"
}

test "a date that's refused after Undo doesn't take away Redo" {
  set_time_limit(120s)
  tab = open_with_a_set_up()
  type_date(tab, rest_from, "03092027")
  tab.click("Undo")
  wait_for_plan(tab)
  type_date(tab, rest_from, "12152026")
  expect tab.is_visible("The rest can't be planned from before the first day.")
  tab.click("Redo")
  expect jobs_left(tab)[0] == "09 Sam 09:00 Give Eve a new Big" and tab.is_checked(first_three[0])
  expect tab.value(rest_from) == "2027-03-09"
}

test "a first day that's only passed on the way to another doesn't erase the date for the rest" {
  set_time_limit(120s)
  var team = one_model_office()
  team.workshop.first_day = team.workshop.date_of(-14)
  tab = open_with(team)
  go_to(tab, "Work sheets")
  type_date(tab, rest_from, "0308")
  go_to(tab, "Time and settings")
  type_date(tab, first_day, "0301")
  expect tab.value(first_day) == "2027-03-01"
  expect jobs_left(tab)[0] == "08 Sam 09:00 Set up a new Big"
}

test "a year that's too far off is refused with the reason" {
  set_time_limit(120s)
  (screen, field) = each<(Str, Str)>(("Work sheets", rest_from), ("Time and settings", first_day))
  tab = open_with(one_model_office())
  before = saved_text(tab)
  go_to(tab, screen)
  type_date(tab, field, each("12151926", "12153026"))
  expect tab.has_text(css("body"), "Choose a year from 1990 to 2999.")
  expect saved_text(tab) == before and tab.value(field) == "2027-03-08"
}

test "Enter takes a typed date, and a date that's left incomplete goes back to that one" {
  set_time_limit(120s)
  tab = open_with_a_set_up()
  click_month(tab, rest_from)
  for key in ["0", "3", "0", "9", "enter"] { tab.press(key) }

  taken = saved_text(tab)
  expect saved_in(tab)?.progress?.rest_from == Date.parse("2027-03-09")
  tab.press("backspace")
  expect tab.value(rest_from) == ""
  click_elsewhere(tab)
  expect saved_text(tab) == taken and tab.value(rest_from) == "2027-03-09"
}

test "a picked date is taken at once, and picking again doesn't erase another tab's change" {
  tab = open_with_a_set_up()
  pick(tab, rest_from, "2027-03-10")
  expect saved_in(tab)?.progress?.rest_from == Date.parse("2027-03-10")
  var team = one_model_office()
  team.policy.budget = 2001
  tab.store(
    :local,
    "hand-me-downs",
    json.encode(Document { fleet: team }),
    is_heard: each(true, false),
  )
  pick(tab, rest_from, "2027-03-09")
  expect saved_in(tab)?.fleet == team and jobs_left(tab)[0] == "09 Sam 09:00 Set up a new Big"
}

fn saved_in(tab: BrowserTab) -> Document? { read_copy(try saved_text(tab)) }

const keys = ["0", "0", "1", "1", "2", "3", "7", "8", "up", "down", "left", "right", "backspace"]

// A picker gives a blank if it's cleared.
const picks = ["2027-03-01", "2027-03-08", "2027-03-09", "2027-03-22", "2027-12-15", ""]

test "however a date is reached, only the last one counts, as one step for Undo" {
  set_time_limit(5m)
  (field, seed) = (each(rest_from, first_day), each(0..12))
  var rng = random.new(u32(seed)), office = begin(one_model_office())
  if field == rest_from { office.tick_first(1) }
  office.record(recording.plan_rest_from(office.plan, office.plan.fleet.workshop.date_of(7)))
  before = copy office.saved
  tab = open_with(before.fleet)
  tab.store(:local, "hand-me-downs", json.encode(before))
  go_to(tab, if field == rest_from { "Work sheets" } else { "Time and settings" })
  var in_force = tab.value(field)

  click_month(tab, field)
  for _ in 0..seed % 3 * 2 { pick(tab, field, picks[rng.below(picks.size)]) }

  picked = saved_text(tab)
  for _ in 0..seed / 3 * 2 {
    tab.press(keys[rng.below(keys.size)])
    expect saved_text(tab) == picked
  }

  last = tab.value(field)
  click_elsewhere(tab)
  if last != in_force and Date.parse(last) is some(date) and StartDate.of(date) is some(day) {
    if field == first_day {
      office.change(fleet => fleet.workshop.first_day = day)
      in_force = last
    } else if day >= before.fleet.workshop.first_day {
      office.record(recording.plan_rest_from(office.plan, day))
      in_force = last
    }
  }

  expect saved_in(tab) == office.saved and tab.value(field) == in_force
  if office.saved != before { tab.click("Undo") }
  expect saved_in(tab) == before and tab.is_disabled("Undo")
}
