import test_tabs { BrowserTab, css }
import ../example { example_fleet }
import ../pages {
  change_field, downloaded_jobs, exclude, go_to, headline, jobs_left, open_begun, open_with,
  purchases, saved_text, set_budget, wait_for_plan,
}
import ../rules/fixtures { one_model_office }

with test_tabs

fn plan_from(tab: BrowserTab, day: Str) {
  go_to(tab, "Work sheets")
  tab.type("Plan the rest from", day)
  tab.press("enter")
  wait_for_plan(tab)
}

fn chains_headline(tab: BrowserTab) -> Text {
  go_to(tab, "Chains")
  headline(tab)
}

fn the_last_four_on(day: Str) -> List<Text> {
  [
    "{day} Sam 09:00 Give Ana E1 (Old 16)",
    "{day} Sam 09:30 Wipe A1 (Old 8)",
    "{day} Sam 12:45 Give Sal A1 (Old 8)",
    "{day} Sam 13:15 Wipe S1 (Old 4)",
  ]
}

test "the rest is planned from a later day, and Monday keeps its done jobs" {
  tab = open_begun()
  expect tab.value("Plan the rest from") == "2027-03-08"
  done = downloaded_jobs(tab)[..3].list()
  plan_from(tab, "2027-03-09")
  expect downloaded_jobs(tab)[..3] == done and jobs_left(tab) == the_last_four_on("09")
  expect chains_headline(tab) == "1 new laptop helps 3 of 3 people"
  plan_from(tab, "2027-03-13")
  tab.reload()
  expect downloaded_jobs(tab)[..3] == done and jobs_left(tab) == the_last_four_on("15")
  expect tab.value("Plan the rest from") == "2027-03-13"
  expect tab.texts(css(".work-sheet header .muted")) == ["Day 1 of 2, 3 jobs", "Day 2 of 2, 4 jobs"]
}

test "an earlier day leaves the appointments, however far off they are, until they're rebooked" {
  tab = open_begun()
  plan_from(tab, "2999-03-15")
  plan_from(tab, "2027-03-09")
  expect jobs_left(tab) == the_last_four_on("15") and tab.count(css(".sheets")) == 2
  tab.click("Rebook the rest")
  expect jobs_left(tab) == the_last_four_on("09")
}

test "a date that's only passed on the way to another moves nothing" {
  tab = open_begun()
  for key in ["up", "up", "down"] { tab.press_in("Plan the rest from", key) }

  expect tab.value("Plan the rest from") == "2027-04-08"
    and jobs_left(tab) == the_last_four_on("08")
  expect downloaded_jobs(tab)[3].starts_with("2027-04-08")
}

test "a date can be chosen while the plan for an edit is still being made" {
  tab = open_begun()
  for button in ["Chains", "Open Sal", "Exclude", "Work sheets"] { tab.click(button) }

  expect tab.is_disabled("Rebook the rest") and tab.is_disabled("Done: Give Ana E1 (Old 16)")
  tab.type("Plan the rest from", "2027-03-09")
  expect jobs_left(tab) == the_last_four_on("09")[..2]
}

test "a day before the first is refused" {
  tab = open_begun()
  before = saved_text(tab)
  plan_from(tab, "2027-03-05")
  expect tab.has_text(css("body"), "can't be planned from before the first day")
    and saved_text(tab) == before
}

test "choosing the first day, with no progress, leaves the plan as it was" {
  tab = open_with(one_model_office())
  (before, jobs) = (saved_text(tab), jobs_left(tab))
  for day in ["2027-03-05", "2027-03-08"] {
    plan_from(tab, day)
    expect tab.count(css(".controls [role=alert]")) == if day == "2027-03-05" { 1 } else { 0 }
  }

  expect saved_text(tab) == before and jobs_left(tab) == jobs and jobs.size == 7
}

test "with nothing ticked, the whole plan starts on that day, until the first day passes it" {
  tab = open_with(one_model_office())
  plan_from(tab, "2027-03-10")
  expect jobs_left(tab)[0] == "10 Sam 09:00 Set up a new Big"
  go_to(tab, "Time and settings")
  tab.type(css("input[type=date]:not([name])"), "2027-03-11")
  expect jobs_left(tab)[0] == "11 Sam 09:00 Set up a new Big"
  expect tab.value("Plan the rest from") == "2027-03-11" and tab.is_disabled("Clear progress")
}

test "a handover keeps its time when its laptop changes, until the rest is rebooked" {
  tab = open_begun()
  exclude(tab, "Ana")
  expect headline(tab) == "1 new laptop helps 2 of 3 people"
  expect jobs_left(tab) == ["09 Sam 09:00 Give Sal E1 (Old 16)", "09 Sam 09:30 Wipe S1 (Old 4)"]
  tab.click("Rebook the rest")
  expect jobs_left(tab) == ["08 Sam 13:30 Give Sal E1 (Old 16)", "08 Sam 14:00 Wipe S1 (Old 4)"]
}

test "a wiped laptop that's faulty is retired, and more money buys another" {
  set_time_limit(120s)
  tab = open_begun()
  for button in ["Laptops", "E1", "Faulty: replace it, and don't pass it on", "Save"] {
    tab.click(button)
  }

  plan_from(tab, "2027-03-09")
  expect jobs_left(tab) == [] and tab.is_visible("It runs until 13:30. Then retire it.")
  expect chains_headline(tab) == "1 new laptop helps 1 of 3 people"
  set_budget(tab, "4000")
  expect tab.texts(css(".figures dd"))[..3] == ["$2,000", "$2,000", "$0"]
  expect purchases(tab, "bought") == "Big|Eve|1|$2,000|$2,000"
  expect purchases(tab, "to-buy") == "Big|Ana|1|$2,000|$2,000"
  tab.click("Download CSV")
  expect tab.downloads().last()?.text().lines()[1..].join("|")
    == "Big,Windows · Standard · 32 GB / 256 GB,1,2000.00,2000.00,Ana"
  expect jobs_left(tab) == [
    "09 Sam 09:00 Set up a new Big",
    "09 Sam 09:45 Give Ana a new Big",
    "09 Sam 10:15 Wipe A1 (Old 8)",
    "09 Sam 13:30 Give Sal A1 (Old 8)",
    "09 Sam 14:00 Wipe S1 (Old 4)",
  ]
}

test "clearing asks first and forgets everything, and one Undo brings it back" {
  tab = open_begun()
  plan_from(tab, "2027-03-09")
  (before, jobs) = (saved_text(tab), downloaded_jobs(tab))
  tab.click("Clear progress")
  tab.press("escape")
  expect saved_text(tab) == before
  tab.click("Clear progress")
  tab.click("Clear")
  expect jobs_left(tab).size == 7 and tab.value("Plan the rest from") == "2027-03-08"
  expect purchases(tab, "bought") == "" and purchases(tab, "to-buy") == "Big|Eve|1|$2,000|$2,000"
  tab.click("Undo")
  expect saved_text(tab) == before and downloaded_jobs(tab) == jobs
}

test "a done wipe keeps its finishing time, and a done job its technician" {
  set_time_limit(120s)
  var team = one_model_office()
  team.workshop.timings.wipe_run = 1440
  tab = open_begun(team: team)
  go_to(tab, "Time and settings")
  tab.type("The wipe, which runs by itself", "60")
  tab.press("enter")
  exclude(tab, "Ana")
  for button in ["People", "Add a person", "Urgent: help them before others"] { tab.click(button) }

  tab.type("Name", "Ula")
  tab.type("Role", "Ana's role")
  tab.click("Save")
  expect jobs_left(tab) == ["09 Sam 10:30 Give Ula E1 (Old 16)"]
  expect tab.is_visible("It runs until 10:30 the next day. Then it goes to Ula.")
  done = downloaded_jobs(tab)[..3].list()
  go_to(tab, "Chains")
  expect tab.texts(css(".waiter b")) == ["Sal"]

  change_field(tab, "Time and settings", "Add a technician", "Name", "Kim")
  for button in ["Sam", "Remove"] { tab.click(button) }

  expect jobs_left(tab) == ["09 Kim 10:30 Give Ula E1 (Old 16)"]
    and downloaded_jobs(tab)[..3] == done
  expect tab.texts(css(".work-sheet h2"))
    == ["Monday, March 8, 2027 · Sam", "Tuesday, March 9, 2027 · Kim"]
}

test "progress outlasts a time with no technician, and so with no plan" {
  set_time_limit(120s)
  tab = open_begun()
  done = downloaded_jobs(tab)[..3].list()
  for button in ["Time and settings", "Sam", "Remove"] { tab.click(button) }

  go_to(tab, "Chains")
  expect tab.is_visible(
    "There's no plan, because no technician's day has room for a 30-minute job."
  )
  tab.reload()
  change_field(tab, "Time and settings", "Add a technician", "Name", "Kim")
  expect downloaded_jobs(tab).filter(job => job.ends_with(",yes")) == done
  expect done.all(job => job.contains(",Sam,"))
  expect jobs_left(tab) == [
    "08 Kim 13:30 Give Ana E1 (Old 16)",
    "08 Kim 14:00 Wipe A1 (Old 8)",
    "09 Kim 09:00 Give Sal A1 (Old 8)",
    "09 Kim 09:30 Wipe S1 (Old 4)",
  ]
  go_to(tab, "Chains")
  expect tab.is_visible("3 of 7 jobs are done.") and tab.texts(css(".figures dd"))[0] == "$2,000"
}

test "in the example, fifty-one quick ticks all count, and outlast an exclusion" {
  set_time_limit(5m)
  tab = open_with(example_fleet(one_model_office().workshop.first_day))
  planned = downloaded_jobs(tab)
  go_to(tab, "Purchases")
  tab.click("Mark as bought")
  tab.click("Work sheets")
  is_early = planned.map(line => line < "2027-03-10")
  rows = planned
    .filter(line => line < "2027-03-10")
    .map(line => line.split(',').list().map(it => "{it}"))
  for row in rows.sorted_by(it => (it[0][..], it[2][..])) {
    whose = if row[4].starts_with("Set up") {
      " {row[5]["It's ".size..row[5].size - 1]}"
    } else {
      ""
    }

    tab.click("Done: {row[4]}{whose}")
  }

  ticked = List.filled_by(planned.size, i => if is_early[i] {
    planned[i].replace(",no", ",yes")
  } else {
    planned[i]
  })

  expect rows.size == 51 and planned.size == 51 + 78 and downloaded_jobs(tab) == ticked
  plan_from(tab, "2027-03-10")
  expect downloaded_jobs(tab) == ticked

  expect ticked.any(line => line.starts_with("2027-03-11") and line.contains("Give Ingrid Holm"))
  exclude(tab, "Ingrid Holm")
  expect tab.texts(css(".figures dd"))[..2] == ["$38,380", "$0"]
  expect downloaded_jobs(tab).filter(line => line.ends_with(",yes")) == ticked[..51]
  expect purchases(tab, "to-buy") == ""
}
