// The steps that page tests share: opening the page, using it, and reading back what it shows.
import json
import test_tabs { BrowserTab, becomes_true, css, in_row, open_blank_tab, open_tab }
import ./document { Document }
import ./rules/fixtures { one_model_office }
import ./rules/fleet { Fleet }

// `saved` is the text that the browser has kept.
pub fn open_on(saved: Str) -> BrowserTab {
  tab = open_blank_tab()
  tab.store(:local, "hand-me-downs", saved)
  tab.visit("/")
  wait_for_plan(tab)
  tab
}

pub fn open_with(team: Fleet) -> BrowserTab { open_on(json.encode(Document { fleet: team })) }

// Plans are made in a worker, so one arrives a moment after the change that asked for it.
pub fn wait_for_plan(tab: BrowserTab) {
  expect becomes_true(10s, () => tab.count(css("main[aria-busy=false]")) == 1)
}

pub fn headline(tab: BrowserTab) -> Text {
  wait_for_plan(tab)
  tab.texts(css("h1")).join("|")
}

pub fn go_to(tab: BrowserTab, screen: Str) {
  tab.click(screen)
  wait_for_plan(tab)
}

pub fn set_budget(tab: BrowserTab, budget: Str) {
  go_to(tab, "Chains")
  tab.type("Budget", budget)
  tab.press("enter")
  wait_for_plan(tab)
}

pub fn exclude(tab: BrowserTab, name: Str) {
  go_to(tab, "Chains")
  tab.click("Open {name}")
  tab.click("Exclude")
  wait_for_plan(tab)
}

// Changes one field of the record that has this name on that screen.
pub fn change_field(tab: BrowserTab, screen: Str, name: Str, field: Str, value: Str) {
  go_to(tab, screen)
  tab.click(name)
  tab.type(field, value)
  tab.click("Save")
  wait_for_plan(tab)
}

// The lines under "bought" or "to-buy" on Purchases.
pub fn purchases(tab: BrowserTab, part: Str) -> Text {
  go_to(tab, "Purchases")
  tab.texts(css(".{part} :is(td b, td + td)")).join("|")
}

pub const first_three = [
  "Done: Set up a new Big for Eve",
  "Done: Give Eve a new Big",
  "Done: Wipe E1 (Old 16)",
]

// Monday morning's three jobs are ticked, so Eve has the Big and E1 is wiped.
pub fn open_begun(team: Fleet = one_model_office()) -> BrowserTab {
  tab = open_with(team)
  go_to(tab, "Work sheets")
  for box in first_three { tab.click(box) }

  wait_for_plan(tab)
  tab
}

// Each line of the work sheets' download, without its heading.
pub fn downloaded_jobs(tab: BrowserTab) -> List<Text> {
  go_to(tab, "Work sheets")
  tab.click("Download CSV")
  last_download(tab).lines()[1..].map(line => "{line}")
}

fn last_download(tab: BrowserTab) -> Text {
  tab.downloads().last()?.text() else panic("nothing was downloaded")
}

pub fn downloaded_inventory(tab: BrowserTab) -> Text {
  for button in ["More", "Download the inventory as CSV"] { tab.click(button) }

  last_download(tab)
}

pub fn save_copy(tab: BrowserTab) -> Text {
  tab.click("Save a copy")
  last_download(tab)
}

// If there's saved work, the page then asks whether to replace it.
pub fn open_copy(tab: BrowserTab, text: Str) {
  tab.add_file("plan.json", "application/json", text.bytes)
  tab.type(css("input[type=file]"), "plan.json")
}

pub type WayBack = same_tab | reloaded | copy_in_another_browser

// Returns the tab in which the work goes on.
pub fn come_back(tab: BrowserTab, way: WayBack) -> BrowserTab {
  if way == :reloaded { tab.reload() }
  if way != :copy_in_another_browser { return tab }
  text = save_copy(tab)
  other = open_tab("/", browser: "another")
  open_copy(other, text)
  other
}

// The undone jobs, each with its day of the month, its technician and its start.
pub fn jobs_left(tab: BrowserTab) -> List<Text> {
  downloaded_jobs(tab).filter(line => line.ends_with(",no")).map(line => {
    row = line.split(',').list()
    "{row[0][8..]} {row[1]} {row[2]} {row[4]}"
  })
}

pub fn saved_text(tab: BrowserTab) -> Text? { tab.stored(:local, "hand-me-downs") }

// The cells of the table's row that has this name in it.
pub fn cells(tab: BrowserTab, name: Str) -> Text {
  wait_for_plan(tab)
  tab.texts(in_row(name, css("td"))).join("|")
}

pub const replace_box = "Replace the people and laptops that are here"

pub fn open_import(tab: BrowserTab, screen: Str = "People") {
  for button in [screen, "Import"] { tab.click(button) }
}

// Unless `replaces` is given, that box is left as the form offers it. If there's saved work to
// replace, the page then asks.
pub fn import_sheet(tab: BrowserTab, sheet: Str, replaces: Bool? = none, screen: Str = "People") {
  open_import(tab, screen: screen)
  tab.paste("Rows", sheet)
  if replaces is some(wanted) and tab.is_checked(replace_box) != wanted { tab.click(replace_box) }
  tab.click("Import the rows")
}

// Each of `people` is a name, a role, a tag and that laptop's memory.
pub fn sheet_of(people: [Str]) -> Text {
  rows = people.map(person => "\n{person},Old,2027,Windows,Standard,256")
  "Person,Role,Tag,Memory,Model,Year,System,Processor,Storage{rows.join("")}"
}

// Each promise and exclusion, as the Chains screen lists it.
pub fn decisions(tab: BrowserTab) -> List<Text> {
  tab.click("Chains")
  wait_for_plan(tab)
  tab.texts(css(".decision"))
}
