import test_tabs { becomes_true, css }
import ../pages { open_with, wait_for_plan }
import ../rules/fixtures { office }

test "each bar shows what its budget would do, and choosing one plans with it" with test_tabs {
  tab = open_with(office(2000))
  tab.click("Purchases")
  expect becomes_true(10s, () => tab.count(css(".trial")) > 0)
  expect tab.texts(css(".trial small"))
    == ["$0", "$200", "$400", "$600", "$800", "$1K", "$1.2K", "$1.4K", "$1.6K", "$1.8K", "$2K"]
  expect tab.texts(css(".trial b")).join("") == "00001111113"

  // At $2,000, one of the three would have been helped anyway.
  (bars, bases) =
    (tab.bounding_boxes(css(".bar")), tab.bounding_boxes(css(".trial:last-child .base")))
  expect (bars[10].height / bars[4].height).round() == 3.0
  expect (bars[10].height / bases[0].height).round() == 3.0

  tab.click("$800 helps 1")
  wait_for_plan(tab)
  expect tab.texts(css(".grand-total")) == ["1 laptop for $800, out of $800"]
}
