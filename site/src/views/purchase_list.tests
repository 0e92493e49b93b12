import test_tabs { BrowserTab, css }
import ../pages { open_with }
import ../rules/fixtures { add_model, add_person, empty_fleet, two_model_office }
import ../rules/records { Money }
import ../rules/specs { Needs }

with test_tabs

fn open_purchases() -> BrowserTab {
  var team = two_model_office(4000)
  add_model(edit team, "Tiny", 4, 499.95)
  for name in ["Kit", "Lou"] { add_person(edit team, name, Needs {}, none) }
  tab = open_with(team)
  tab.click("Purchases")
  tab
}

test "the purchase list has a line for each model that's bought" {
  tab = open_purchases()
  expect tab.texts(css("td b")) == ["Big", "Tiny"]
  expect tab.texts(css("td + td"))
    == ["Eve", "1", "$2,000", "$2,000", "Kit, Lou", "2", "$499.95", "$999.90"]
  expect tab.texts(css(".grand-total")) == ["3 laptops for $2,999.90, out of $4,000"]
  expect not tab.is_disabled("Print")
}

test "the purchase list can be downloaded" {
  tab = open_purchases()
  tab.click("Download CSV")
  expect tab.downloads()[0].body.starts_with("\u{feff}")
  expect tab.downloads()[0].text().lines() == [
    "Model,Specs,Quantity,Price (USD),Total (USD),For",
    "Big,Windows · Standard · 32 GB / 256 GB,1,2000.00,2000.00,Eve",
    `Tiny,Windows · Standard · 4 GB / 256 GB,2,499.95,999.90,"Kit, Lou"`,
  ]
}

test "with no budget there's nothing to buy" {
  tab = open_with(two_model_office(0))
  tab.click("Purchases")
  expect tab.is_visible("This plan buys nothing.") and tab.is_disabled("Download CSV")
  expect tab.is_disabled("Print")
}

test "the printed list has every line, however many models are bought" {
  var team = empty_fleet(1_000_000)
  for memory in 1..=60 {
    add_model(edit team, "Model {memory}", memory, Money.units(10_000 * memory))
    add_person(edit team, "Person {memory}", Needs { memory }, none)
  }

  tab = open_with(team)
  tab.click("Purchases")
  tab.click("Price")
  tab.set_printing(true)
  expect tab.texts(css("td b")) == List.filled_by(60, index => "Model {index + 1}")
}
