// Importing one's own inventory again, in place of everyone.
import test_tabs { BrowserTab }
import ../example { example_fleet }
import ../pages { downloaded_jobs, exclude, go_to, headline, open_with, purchases, set_budget }
import ../rules/fixtures { monday }

fn downloaded_inventory(tab: BrowserTab) -> List<Text> {
  for button in ["More", "Download the inventory as CSV"] { tab.click(button) }

  file = tab.downloads().last() else panic("nothing was downloaded")
  file.text().lines().map(line => "{line}")
}

fn replace_everyone(tab: BrowserTab, lines: [Text]) {
  for button in ["People", "Import"] { tab.click(button) }

  tab.paste("Rows", lines.join("\n"))
  for button in ["Replace the people and laptops that are here", "Import the rows", "Replace"] {
    tab.click(button)
  }
}

// The ticket's case 4.
test "an unchanged inventory leaves the work sheets and the purchase list as they were"
    with test_tabs {
  set_time_limit(120s)
  tab = open_with(example_fleet(monday))
  exclude(tab, "Mei Tanaka")
  (jobs, to_buy) = (downloaded_jobs(tab), purchases(tab, "to-buy"))
  replace_everyone(tab, downloaded_inventory(tab))
  go_to(tab, "Chains")
  expect headline(tab) == "20 new laptops help 53 of 60 people"
  expect downloaded_jobs(tab) == jobs and purchases(tab, "to-buy") == to_buy
}

// Each job without its time, in no special order.
fn tasks_in(tab: BrowserTab) -> List<Text> {
  downloaded_jobs(tab).map(line => "{line.split(',').list()[4]}").sorted()
}

test "reversed rows with a mark leave everyone their laptop, and save that wipe" with test_tabs {
  set_time_limit(120s)
  tab = open_with(example_fleet(monday))
  for budget in ["20000", "39000"] { set_budget(tab, budget) }

  before = tasks_in(tab)
  lines = downloaded_inventory(tab)
    .map(line => if line.contains("LT-175") { "{line.cut_last(',').0},yes" } else { line })

  replace_everyone(tab, lines[..1] + lines[1..].reversed())
  expected = before.filter(job => not job.starts_with("Wipe LT-175"))
  expect tasks_in(tab) == expected and expected.size == before.size - 1
  tab.reload()
  expect tasks_in(tab) == expected
}
