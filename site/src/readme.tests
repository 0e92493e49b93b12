// Follows README.md's example, and expects the page to show what it says.
import test_tabs { css, open_tab }
import ./pages { change_field, go_to, headline, import_sheet, purchases, set_budget, wait_for_plan }

const readme: [u8] = embed "../../README.md"

// The rows of the table that has this first line, each with a bar between its cells.
fn table_under(headings: Str) -> List<Text> {
  (_, some(rest)) = readme.utf8_lossy().cut_text("{headings}\n") else panic("there's no such table")
  rest.cut_text("\n\n").0.lines()[1..].map(row => row[2..row.size - 2].replace(" | ", "|"))
}

test "the example in README.md runs as it's shown" with test_tabs {
  set_time_limit(120s)
  text = readme.utf8_lossy()
  tab = open_tab("/")
  wait_for_plan(tab)
  tab.click("Plan for your own fleet")
  rows = text.split_text("```").list()[1].trim().lines().map(row => row.trim())
  import_sheet(tab, rows.join("\n"))
  for (role, memory) in [("Engineer", "32"), ("Analyst", "16"), ("Sales", "8")] {
    change_field(tab, "Roles", role, "Least memory (GB)", memory)
  }

  for button in ["Models", "Add a model"] { tab.click(button) }

  for (field, value) in [("Name", "Big"), ("Price (USD)", "2000"), ("Memory (GB)", "32")] {
    tab.type(field, value)
  }

  tab.click("Save")
  go_to(tab, "Time and settings")
  tab.type(css("#first-day"), "2027-03-08")
  tab.press("enter")
  set_budget(tab, "2000")

  expect text.contains("Chains now says \"{headline(tab)}\".")
  expect [purchases(tab, "to-buy")] == table_under("| {tab.texts(css(".to-buy th")).join(" | ")} |")
  go_to(tab, "Work sheets")
  cells = tab.texts(css(".work-sheet :is(time, b, small)"))
  expect cells[..15].join("|") == table_under("| Time | Job | Note |").join("|")
  expect tab.texts(css(".work-sheet header .muted")) == ["Day 1 of 2, 5 jobs", "Day 2 of 2, 2 jobs"]
}
