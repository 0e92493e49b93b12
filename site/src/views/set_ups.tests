// A set-up whose laptop has since been set up for someone else.
import test_tabs { BrowserTab, css }
import ../pages {
  WayBack, come_back, downloaded_jobs, exclude, go_to, headline, jobs_left, open_with, purchases,
  set_budget, wait_for_plan,
}
import ../rules/fixtures { one_model_office }

with test_tabs

const eves_handover = "Done: Give Eve a new Big"
const anas_jobs: List<Str> = ["Done: Set up a new Big for Ana", "Done: Give Ana a new Big"]

// The Big is set up for Eve, and these are ticked while she's excluded.
fn open_after(ticks: [Str]) -> BrowserTab {
  tab = open_with(one_model_office())
  go_to(tab, "Work sheets")
  tab.click("Done: Set up a new Big for Eve")
  exclude(tab, "Eve")
  go_to(tab, "Work sheets")
  for box in ticks { tab.click(box) }

  go_to(tab, "Chains")
  tab.click("Clear for Eve")
  wait_for_plan(tab)
  tab
}

test "a second laptop is set up before it's handed over" {
  set_time_limit(120s)
  var tab = open_after(anas_jobs)
  set_budget(tab, "4000")
  tab = come_back(tab, each(WayBack.all))
  go_to(tab, "Chains")
  expect tab.is_visible("3 of 9 jobs are done.")
  expect purchases(tab, "bought") == "Big|Ana|1|$2,000|$2,000"
  expect purchases(tab, "to-buy") == "Big|Eve|1|$2,000|$2,000"
  jobs = downloaded_jobs(tab)
  expect jobs[..4] == [
    "2027-03-08,Sam,09:00,09:45,Set up a new Big,It's for Eve.,yes",
    "2027-03-08,Sam,09:45,10:30,Set up a new Big,It's for Ana.,yes",
    "2027-03-08,Sam,10:30,11:15,Set up a new Big,It's for Eve.,no",
    "2027-03-08,Sam,11:15,11:45,Give Eve a new Big,Then collect E1 (Old 16).,no",
  ]
  expect jobs_left(tab)[2] == "08 Sam 11:45 Wipe E1 (Old 16)" and tab.is_disabled(eves_handover)

  tab.click(css(".job-set_up:not(.done) input"))
  expect not tab.is_disabled(eves_handover)
  expect downloaded_jobs(tab) == jobs[..2] + [jobs[2].replace(",no", ",yes")] + jobs[3..]
  go_to(tab, "Chains")
  expect tab.texts(css(".figures dd"))[..2] == ["$4,000", "$0"]
}

test "a laptop that comes back to someone is set up for them again" {
  tab = open_after(anas_jobs[..1])
  expect headline(tab) == "1 new laptop helps 3 of 3 people" and purchases(tab, "to-buy") == ""
  expect jobs_left(tab)[..4] == [
    "08 Sam 10:30 Set up a new Big",
    "08 Sam 11:15 Give Eve a new Big",
    "08 Sam 11:45 Wipe E1 (Old 16)",
    "08 Sam 15:00 Give Ana E1 (Old 16)",
  ]
}

test "a set-up still counts if the other person's was never ticked" {
  tab = open_after([])
  expect jobs_left(tab) == [
    "08 Sam 09:45 Give Eve a new Big",
    "08 Sam 10:15 Wipe E1 (Old 16)",
    "08 Sam 13:30 Give Ana E1 (Old 16)",
    "08 Sam 14:00 Wipe A1 (Old 8)",
    "09 Sam 09:00 Give Sal A1 (Old 8)",
    "09 Sam 09:30 Wipe S1 (Old 4)",
  ]
  expect not tab.is_disabled(eves_handover)
}
