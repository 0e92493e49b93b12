import test_tabs { BrowserTab, becomes_true, css }
import ../pages { go_to, open_with, set_budget, wait_for_plan }
import ../rules/fixtures { two_model_office }

test "each bar shows what its budget would do, and choosing one plans with it" with test_tabs {
  tab = open_with(two_model_office(2000))
  tab.click("Purchases")
  expect becomes_true(10s, () => tab.count(css(".trial")) > 0)
  expect tab.texts(css(".trial small"))
    == ["$0", "$200", "$400", "$600", "$800", "$1K", "$1.2K", "$1.4K", "$1.6K", "$1.8K", "$2K"]
  expect tab.texts(css(".trial b")).join("") == "00001111113"

  // At $2,000, one of the three would have been helped anyway.
  (bars, bases) =
    (tab.bounding_boxes(css(".bar")), tab.bounding_boxes(css(".trial:last-child .base")))
  expect (bars[10].height / bars[4].height).round() == 3.0
  expect (bars[10].height / bases[0].height).round() == 3.0

  tab.click("$800 helps 1")
  wait_for_plan(tab)
  expect tab.texts(css(".grand-total")) == ["1 laptop for $800, out of $800"]
}

fn bars(tab: BrowserTab) -> Text {
  go_to(tab, "Purchases")
  expect becomes_true(
    10s,
    () => tab.count(css(".trial")) > 0 and not tab.is_visible("Trying budgets…"),
  )
  tab.texts(css(".trial :is(.present, b, small)")).join(" ")
}

test "the chart starts at what's spent, and marks the present budget" with test_tabs {
  tab = open_with(two_model_office(900))
  expect bars(tab).starts_with("0 $0 0 $200 0 $400 0 $600 1 $800 Now 1 $900 1 $1K ")
  tab.click("Mark as bought")
  expect bars(tab).starts_with("1 $800 Now 1 $900 1 $1K ")
    and bars(tab).ends_with(" 1 $2.6K 3 $2.8K")

  // With enough bought for everyone, there's no other budget to try.
  set_budget(tab, "5000")
  go_to(tab, "Purchases")
  tab.click("Mark as bought")
  expect bars(tab) == "3 $2.8K Now 3 $5K"
}
