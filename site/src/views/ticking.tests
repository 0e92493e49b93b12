import json
import test_tabs { BrowserTab, css, open_tab }
import ../document { Document }
import ../pages {
  WayBack, come_back, downloaded_jobs, first_three, go_to, headline, open_begun, open_with,
  purchases, saved_text, wait_for_plan,
}
import ../rules/fixtures { one_model_office }

with test_tabs

const boxes: List<Str> = first_three + [
  "Done: Give Ana E1 (Old 16)",
  "Done: Wipe A1 (Old 8)",
  "Done: Give Sal A1 (Old 8)",
  "Done: Wipe S1 (Old 4)",
]

// A ticked box is "x" and an empty one "o", in capitals if it can be clicked.
fn drawn(tab: BrowserTab) -> Text {
  go_to(tab, "Work sheets")
  boxes
    .map(box => {
      mark: Text = if tab.is_checked(box) { "x" } else { "o" }
      if tab.is_disabled(box) { mark } else { mark.upper_ascii() }
    })
    .join("")
}

const monday_morning: List<Str> = [
  "2027-03-08,Sam,09:00,09:45,Set up a new Big,It's for Eve.",
  "2027-03-08,Sam,09:45,10:15,Give Eve a new Big,Then collect E1 (Old 16).",
  "2027-03-08,Sam,10:15,10:30,Wipe E1 (Old 16),It runs until 13:30. Then it goes to Ana.",
]

const afterward: List<Str> = [
  "2027-03-08,Sam,13:30,14:00,Give Ana E1 (Old 16),Then collect A1 (Old 8).",
  "2027-03-08,Sam,14:00,14:15,Wipe A1 (Old 8),It runs until 17:15. Then it goes to Sal.",
  "2027-03-09,Sam,09:00,09:30,Give Sal A1 (Old 8),Then collect S1 (Old 4).",
  "2027-03-09,Sam,09:30,09:45,Wipe S1 (Old 4),It runs until 12:45. Then put it in stock.",
]

test "only the set-up can be ticked at first" {
  tab = open_with(one_model_office())
  expect drawn(tab) == "Ooooooo"
  expect downloaded_jobs(tab) == (monday_morning + afterward).map(line => "{line},no")
}

test "ticks change no job, and last through a reload and in a saved copy" {
  set_time_limit(120s)
  tab = come_back(open_begun(), each(WayBack.all))
  expect drawn(tab) == "xxXOooo"
  expect downloaded_jobs(tab)
    == monday_morning.map(line => "{line},yes") + afterward.map(line => "{line},no")
  expect purchases(tab, "bought") == "Big|Eve|1|$2,000|$2,000" and purchases(tab, "to-buy") == ""
  go_to(tab, "Chains")
  expect headline(tab) == "1 new laptop helps 3 of 3 people"
    and tab.is_visible("3 of 7 jobs are done.")
  expect tab.texts(css(".stop:has(.done) > b")) == ["Eve"]
  tab.click("Open Eve")
  expect tab.texts(css(".verdict")) == ["Got a new Big on Mon, Mar 8."]
}

test "unticking leaves the laptop bought, and ticking again buys no other" {
  tab = open_begun()
  for box in first_three.reversed() { tab.click(box) }

  expect drawn(tab) == "Ooooooo" and purchases(tab, "bought") == "Big|Eve|1|$2,000|$2,000"
  go_to(tab, "Work sheets")
  tab.click(boxes[0])
  expect drawn(tab) == "XOooooo" and purchases(tab, "bought") == "Big|Eve|1|$2,000|$2,000"
}

test "each tick can be undone" {
  tab = open_begun()
  for expected in ["xXOoooo", "XOooooo", "Ooooooo"] {
    tab.click("Undo")
    expect drawn(tab) == expected
  }

  expect purchases(tab, "bought") == ""
}

test "two tabs keep each other's ticks" {
  first = open_begun()
  second = open_tab("/")
  go_to(second, "Work sheets")
  second.click(boxes[3])
  wait_for_plan(first)
  first.click(boxes[4])
  expect drawn(first) == "xxxxXOo" and drawn(second) == "xxxxXOo"
}

test "a tick on a plan that another tab has outdated is refused" {
  var team = one_model_office()
  tab = open_with(team)
  go_to(tab, "Work sheets")
  team.policy.budget = 2001
  newest = json.encode(Document { fleet: team })
  tab.store(:local, "hand-me-downs", newest, is_heard: false)
  tab.click(boxes[0])
  expect tab.has_text(css("body"), "The plan was being updated, so nothing was changed.")
  expect drawn(tab) == "Ooooooo" and saved_text(tab) == newest
}

test "nothing can be ticked during the search that follows an edit, even one that's put back" {
  tab = open_begun()
  go_to(tab, "Chains")
  for budget in ["4000", "2000"] {
    tab.type("Budget", budget)
    tab.press("enter")
  }

  tab.click("Work sheets")
  expect tab.is_disabled(boxes[3])
  expect drawn(tab) == "xxXOooo"
}

test "a done job is ticked in print" {
  tab = open_begun()
  tab.set_printing(true)
  expect boxes.all(box => tab.is_visible(box)) and boxes.count(box => tab.is_checked(box)) == 3
}
