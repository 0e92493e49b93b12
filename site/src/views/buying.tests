import test_tabs { BrowserTab, css }
import ../example { example_fleet }
import ../pages {
  change_field, exclude, go_to, headline, open_with, purchases, saved_text, set_budget,
  wait_for_plan,
}
import ../rules/fixtures { add_person, one_model_office }
import ../rules/specs { Needs }

with test_tabs

// A Big was bought for $2,000, and now costs $2,500.
fn after_a_price_rise() -> BrowserTab {
  tab = open_with(one_model_office())
  go_to(tab, "Purchases")
  tab.click("Mark as bought")
  change_field(tab, "Models", "Big", "Price (USD)", "2500")
  tab
}

test "what's bought keeps its price, and is no longer to buy" {
  tab = after_a_price_rise()
  if each(false, true) { tab.reload() }
  expect purchases(tab, "bought") == "Big|Eve|1|$2,000|$2,000" and purchases(tab, "to-buy") == ""
  expect tab.texts(css(".to-buy")) == ["There's nothing left to buy."]
  expect tab.texts(css(".grand-total")) == ["1 laptop bought, with $2,000 spent out of $2,000"]
  expect tab.is_disabled("Download CSV") and tab.is_disabled("Mark as bought")
  go_to(tab, "Chains")
  expect headline(tab) == "1 new laptop helps 3 of 3 people"
  expect tab.texts(css(".figures dd"))[..3] == ["$2,000", "$0", "$0"]
  expect tab.texts(css(".terminus :is(b, small)"))[..2] == ["$2,000", "Bought"]
}

test "a budget below what's spent is refused, and so is removing a bought model" {
  tab = after_a_price_rise()
  before = saved_text(tab)
  set_budget(tab, "1999")
  expect tab.has_text(css("body"), "can't be less than the $2,000 that's already spent")
  go_to(tab, "Models")
  tab.click("Big")
  tab.click("Remove")
  expect tab.has_text(css("body"), "Laptops of this model have been bought")
  expect saved_text(tab) == before
}

test "a bought laptop goes to someone else, and is spare if nobody gets it" {
  tab = after_a_price_rise()
  exclude(tab, "Eve")
  expect tab.texts(css(".arrow > *, button.stop > b")).join("|")
    == "Big|new|Ana|Old 8|A1|Sal|Old 4|S1"
  expect purchases(tab, "bought") == "Big|Ana|1|$2,000|$2,000"
  for name in ["Ana", "Sal"] { exclude(tab, name) }

  expect purchases(tab, "bought") == "Big|1 spare|1|$2,000|$2,000"
  go_to(tab, "Work sheets")
  expect tab.is_visible("This plan has no handovers, so there's no work to do.")
  go_to(tab, "Laptops")
  expect tab.texts(css(".stats dd")) == ["3", "1", "0", "3", "0", "0", "1"]
  go_to(tab, "Chains")
  expect headline(tab) == "1 new laptop helps 0 of 3 people"
  expect tab.texts(css(".figures dd")) == ["$2,000", "$0", "$0"]
}

test "a model that was bought at two prices has a line for each, and a purchase can be undone" {
  var team = one_model_office()
  add_person(edit team, "Newt", Needs { memory: 32 }, none)
  tab = open_with(team)
  go_to(tab, "Purchases")
  tab.click("Mark as bought")
  change_field(tab, "Models", "Big", "Price (USD)", "2500")
  set_budget(tab, "4500")
  expect purchases(tab, "to-buy") == "Big|Newt|1|$2,500|$2,500"
  expect tab.texts(css(".to-buy .grand-total")) == ["1 laptop for $2,500, out of $2,500 left"]
  tab.click("Mark as bought")
  expect purchases(tab, "bought") == "Big|Newt|1|$2,500|$2,500|Big|Eve|1|$2,000|$2,000"
  tab.click("Undo")
  wait_for_plan(tab)
  expect purchases(tab, "bought") == "Big|Eve|1|$2,000|$2,000"
}

test "once everything is bought, it can be printed, and comes straight after one line" {
  set_time_limit(120s)
  tab = open_with(example_fleet(one_model_office().workshop.first_day))
  go_to(tab, "Purchases")
  tab.click("Mark as bought")
  wait_for_plan(tab)
  expect not tab.is_disabled("Print") and tab.is_disabled("Download CSV")
  expect tab.bounding_box(css(".to-buy")).height < 70.0

  tab.set_printing(true)
  expect tab.texts(css("td:nth-child(3)")).sum(it => it.to_int() else panic("not a quantity")) == 20
  expect tab.is_visible("20 laptops bought, with $38,380 spent out of $39,000")
}
