import test_tabs { BrowserTab, css }
import ../example { example_fleet }
import ../pages { go_to, jobs_left, open_with }
import ../planner/planner { make_plan }
import ../planner/random_fleets { varied_fleet }
import ../rules/fixtures { monday, one_model_office, two_model_office }
import ../rules/fleet { Fleet }
import ../rules/workshop { Technician, clock_at, on_the_hour }

with test_tabs

fn open_sheets(take team: Fleet) -> BrowserTab {
  team.workshop.technicians = [
    Technician { name: "Sam", from: on_the_hour(9), to: on_the_hour(12) },
    Technician { name: "Lee", from: on_the_hour(13), to: on_the_hour(17) },
  ]
  tab = open_with(team)
  tab.click("Work sheets")
  tab
}

test "each technician has a sheet for each day that they have work" {
  tab = open_sheets(two_model_office(2000))
  expect tab.texts(css(".work-sheet :is(h2, time, b, small)")) == [
    "Monday, January 11, 2027 · Sam",
    "09:00–09:45",
    "Set up a new Big",
    "It's for Eve.",
    "09:45–10:15",
    "Give Eve a new Big",
    "Then collect Eve-1 (Old 16).",
    "10:15–10:30",
    "Wipe Eve-1 (Old 16)",
    "It runs until 13:30. Then it goes to Ana.",
    "Monday, January 11, 2027 · Lee",
    "13:30–14:00",
    "Give Ana Eve-1 (Old 16)",
    "Then collect Ana-1 (Old 8).",
    "14:00–14:15",
    "Wipe Ana-1 (Old 8)",
    "It runs until 17:15. Then it goes to Sal.",
    "Tuesday, January 12, 2027 · Sam",
    "09:00–09:30",
    "Give Sal Ana-1 (Old 8)",
    "Then collect Sal-1 (Old 4).",
    "09:30–09:45",
    "Wipe Sal-1 (Old 4)",
    "It runs until 12:45. Then retire it.",
  ]
}

// rehearsal.tests carries out the CSV, and this ties what the page draws and downloads to that.
test "with sixty people, the page draws and downloads every job" {
  team = if each(true, false) { example_fleet(monday) } else { varied_fleet(1, 60) }
  days = sheets.workdays_of(make_plan(team))
  var headings = List<Text>(), jobs = List<Text>()
  for day in days {
    for sheet in day.sheets {
      headings.push(" {day.date.day}, {day.date.year} · {sheet.technician}")
      jobs.push("Day {day.number} of {days.size}, {sheet.entries.size.with_noun("job", "jobs")}")
      for it in sheet.entries {
        jobs += ["{clock(it.start)}–{clock(it.end)}", it.title, it.note]
      }
    }
  }

  tab = open_with(team)
  tab.click("Work sheets")
  expect jobs.size > 300 and tab.texts(css(".work-sheet :is(.muted, time, b, small)")) == jobs
  drawn = tab.texts(css(".work-sheet h2"))
  for index, heading in headings { expect drawn[index].ends_with(heading) }

  tab.click("Download CSV")
  expect tab.downloads()[0].body == sheets.to_csv(days).bytes
}

test "one day can be chosen, to print or download" {
  tab = open_sheets(two_model_office(2000))
  tab.type("Day", "Tue, Jan 12")
  expect tab.texts(css(".work-sheet header .muted")) == ["Day 2 of 2, 2 jobs"]
  tab.click("Download CSV")
  expect tab.downloads()[0].text().lines() == [
    "Date,Technician,Start,End,Job,Note,Done",
    "2027-01-12,Sam,09:00,09:30,Give Sal Ana-1 (Old 8),Then collect Sal-1 (Old 4).,no",
    "2027-01-12,Sam,09:30,09:45,Wipe Sal-1 (Old 4),It runs until 12:45. Then retire it.,no",
  ]
}

test "a wipe that runs overnight says so" {
  var team = two_model_office(2000)
  team.workshop.timings.wipe_run = 20 * 60
  expect open_sheets(team).is_visible("It runs until 06:30 the next day. Then it goes to Ana.")
}

test "a plan with no handovers has no sheets" {
  tab = open_sheets(two_model_office(0))
  expect tab.count(css(".work-sheet")) == 0 and tab.is_disabled("Print")
}

test "the timeline puts each job at its time, and chooses a day" {
  tab = open_sheets(two_model_office(2000))
  lane = tab.bounding_boxes(css(".lane"))[0]

  // The last job ends at 14:15, so the lanes run from 9:00 to 15:00.
  pixels_per_minute = lane.width / 360.0
  blocks = tab.bounding_boxes(css(".block"))
  expect blocks.map(it => "{((it.x - lane.x) / pixels_per_minute).round()}").join(" ")
    == "0 45 75 270 300 0 30"
  expect blocks.map(it => "{(it.width / pixels_per_minute).round()}").join(" ")
    == "45 30 15 30 15 30 15"
  expect tab.texts(css(".scale small")).join(" ") == "9:00 10:00 11:00 12:00 13:00 14:00"

  tab.click("Show only Mon, Jan 11")
  expect tab.count(css(".work-sheet")) == 2
  tab.click("Show only Mon, Jan 11")
  expect tab.count(css(".work-sheet")) == 3
}

test "a day with only a wipe to wait for says so, and counts as a working day" {
  var team = one_model_office()
  team.workshop.timings.wipe_run = 1440
  team.workshop.technicians[0].to = clock_at(10 * 60 + 45)
  tab = open_with(team)
  expect jobs_left(tab) == [
    "08 Sam 09:00 Set up a new Big",
    "08 Sam 09:45 Give Eve a new Big",
    "08 Sam 10:15 Wipe E1 (Old 16)",
    "10 Sam 09:00 Give Ana E1 (Old 16)",
    "10 Sam 09:30 Wipe A1 (Old 8)",
    "11 Sam 09:45 Give Sal A1 (Old 8)",
    "11 Sam 10:15 Wipe S1 (Old 4)",
  ]
  expect tab.is_visible("On Tue, Mar 9, there's only a wipe to wait for.")
  expect tab.texts(css(".work-sheet header .muted"))
    == ["Day 1 of 4, 3 jobs", "Day 3 of 4, 2 jobs", "Day 4 of 4, 2 jobs"]
  go_to(tab, "Chains")
  expect tab.texts(css(".figures dd"))[2..] == ["4", "Thu, Mar 11"]
}
