// Opens the page on a fleet that a test has made.
import json
import test_tabs { BrowserTab, becomes_true, css, in_row, open_blank_tab }
import ./document { Document }
import ./rules/fixtures { one_model_office }
import ./rules/fleet { Fleet }

pub fn open_with(team: Fleet) -> BrowserTab {
  tab = open_blank_tab()
  tab.store(:local, "hand-me-downs", json.encode(Document { fleet: team }))
  tab.visit("/")
  wait_for_plan(tab)
  tab
}

// Plans are made in a worker, so one arrives a moment after the change that asked for it.
pub fn wait_for_plan(tab: BrowserTab) {
  expect becomes_true(10s, () => tab.count(css("main[aria-busy=false]")) == 1)
}

pub fn headline(tab: BrowserTab) -> Text {
  wait_for_plan(tab)
  tab.texts(css("h1")).join("|")
}

pub fn go_to(tab: BrowserTab, screen: Str) {
  tab.click(screen)
  wait_for_plan(tab)
}

pub fn set_budget(tab: BrowserTab, budget: Str) {
  go_to(tab, "Chains")
  tab.type("Budget", budget)
  tab.press("enter")
  wait_for_plan(tab)
}

pub fn exclude(tab: BrowserTab, name: Str) {
  go_to(tab, "Chains")
  tab.click("Open {name}")
  tab.click("Exclude")
  wait_for_plan(tab)
}

// Changes one field of the record that has this name on that screen.
pub fn change_field(tab: BrowserTab, screen: Str, name: Str, field: Str, value: Str) {
  go_to(tab, screen)
  tab.click(name)
  tab.type(field, value)
  tab.click("Save")
  wait_for_plan(tab)
}

// The lines under "bought" or "to-buy" on Purchases.
pub fn purchases(tab: BrowserTab, part: Str) -> Text {
  go_to(tab, "Purchases")
  tab.texts(css(".{part} :is(td b, td + td)")).join("|")
}

pub const first_three = [
  "Done: Set up a new Big for Eve",
  "Done: Give Eve a new Big",
  "Done: Wipe E1 (Old 16)",
]

// The office with Monday morning's three jobs ticked, as the ticket's case 1 leaves it.
pub fn open_begun(team: Fleet = one_model_office()) -> BrowserTab {
  tab = open_with(team)
  go_to(tab, "Work sheets")
  for box in first_three { tab.click(box) }

  wait_for_plan(tab)
  tab
}

// Each line of the work sheets' download, without its heading.
pub fn downloaded_jobs(tab: BrowserTab) -> List<Text> {
  go_to(tab, "Work sheets")
  tab.click("Download CSV")
  file = tab.downloads().last() else panic("nothing was downloaded")
  file.text().lines()[1..].map(line => "{line}")
}

// The undone jobs, each with its day of the month, its technician and its start.
pub fn jobs_left(tab: BrowserTab) -> List<Text> {
  downloaded_jobs(tab).filter(line => line.ends_with(",no")).map(line => {
    row = line.split(',').list()
    "{row[0][8..]} {row[1]} {row[2]} {row[4]}"
  })
}

pub fn saved_text(tab: BrowserTab) -> Text? { tab.stored(:local, "hand-me-downs") }

// The cells of the table's row that has this name in it.
pub fn cells(tab: BrowserTab, name: Str) -> Text {
  wait_for_plan(tab)
  tab.texts(in_row(name, css("td"))).join("|")
}

// Each of `people` is a name, a role, a tag and that laptop's memory.
pub fn import_people(tab: BrowserTab, people: [Str], replaces: Bool) {
  rows = people.map(person => "\n{person},Old,2027,Windows,Standard,256")
  tab.click("People")
  tab.click("Import")
  tab.paste("Rows", "Person,Role,Tag,Memory,Model,Year,System,Processor,Storage{rows.join("")}")
  tick = "Replace the people and laptops that are here"
  if tab.is_checked(tick) != replaces { tab.click(tick) }
  tab.click("Import the rows")
}

// Each promise and exclusion, as the Chains screen lists it.
pub fn decisions(tab: BrowserTab) -> List<Text> {
  tab.click("Chains")
  wait_for_plan(tab)
  tab.texts(css(".decision"))
}
