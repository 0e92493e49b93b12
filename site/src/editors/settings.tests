import test_tabs { BrowserTab, css }
import ../pages { cells, headline, open_with, wait_for_plan }
import ../rules/fixtures { two_model_office }

with test_tabs

fn open_settings() -> BrowserTab {
  tab = open_with(two_model_office(2000))
  tab.click("Time and settings")
  tab
}

fn enter(tab: BrowserTab, field: Str, text: Str) {
  tab.type(field, text)
  tab.press("enter")
}

fn figures(tab: BrowserTab) -> List<Text> {
  tab.click("Chains")
  wait_for_plan(tab)
  tab.texts(css(".figures dd"))
}

test "the work skips the weekend and a day off" {
  tab = open_settings()
  enter(tab, "First day The new laptops have arrived by then.", "2027-01-15")
  for _ in 0..2 { enter(tab, "A day off", "2027-01-18") }
  expect figures(tab).last() == "Tue, Jan 19"
  tab.click("Time and settings")
  tab.click("Remove Jan 18, 2027")
  expect figures(tab).last() == "Mon, Jan 18"
}

test "each job takes the time that's entered for it" {
  tab = open_settings()
  enter(tab, "Setting up a new laptop", "20")
  enter(tab, "Handing over, and moving files", "10")
  enter(tab, "Starting a wipe", "5")
  enter(tab, "The wipe, which runs by itself", "60")
  enter(tab, "Starting a wipe", "0")
  tab.click("Work sheets")
  wait_for_plan(tab)
  expect tab.texts(css("time"))[..4] == ["09:00–09:20", "09:20–09:30", "09:30–09:35", "10:35–10:45"]
}

test "the retirement age and the currency can be changed" {
  tab = open_settings()
  enter(tab, "Retirement age (years) A laptop this old isn't passed on.", "3")
  tab.type("Currency Prices aren't converted.", "EUR")
  expect figures(tab)[..2] == ["€800", "€1,200"]
}

test "a technician's hours have to run forward, and be long enough for the work" {
  tab = open_settings()
  tab.click("Sam")
  enter(tab, "Until", "08:00")
  expect tab.is_visible("This has to be later than the start.")
  enter(tab, "Until", "09:40")
  expect cells(tab, "Sam") == "Sam|09:00–09:40"
  tab.click("Chains")
  expect tab.has_text(css(".alert"), "no technician's day has room for a 45-minute job")

  tab.click("Change the hours")
  tab.click("Add a technician")
  enter(tab, "Name", "sam")
  expect tab.has_text(css("dialog"), "already in the list")
  enter(tab, "Name", "Lee")
  tab.click("Sam")
  tab.click("Remove")
  expect tab.texts(css(".row-link")) == ["Lee"]
  tab.click("Chains")
  expect headline(tab) == "1 new laptop helps 3 of 3 people"
}
