import test_tabs { css }
import ../pages { cells, open_with }
import ../rules/fixtures { add_spare, two_model_office, with_memory }

with test_tabs

test "each laptop's row says where it is and where it ends up, and the totals agree" {
  var team = two_model_office(2000)
  for tag in ["X-1", "X-2"] { add_spare(edit team, tag, with_memory(2)) }
  tab = open_with(team)
  tab.click("Laptops")
  expect cells(tab, "Eve-1") == "Eve-1|Old 16|Windows · Standard · 16 GB / 256 GB|2024|Eve|Ana"
  expect cells(tab, "Sal-1").ends_with("2021|Sal|Retired")
  expect cells(tab, "X-1").ends_with("In stock|In stock")
  expect tab.texts(css(".stats dd")) == ["5", "1", "3", "2", "1"]
}

test "a laptop that's added for someone frees the one that they had" {
  tab = open_with(two_model_office(0))
  tab.click("Laptops")
  tab.click("Add a laptop")
  tab.type("Asset tag", "Eve-2")
  tab.type("Model", "Loaner")
  tab.type("Year bought", "2026")
  tab.type(css("[name=holder]"), "Eve")
  tab.type("Memory (GB)", "32")
  tab.click("Save")
  expect cells(tab, "Eve-2").ends_with("2026|Eve|Eve")
  expect cells(tab, "Eve-1").ends_with("In stock|Ana")
}

test "a laptop that's marked faulty is retired, and not passed on" {
  tab = open_with(two_model_office(9000))
  tab.click("Laptops")
  tab.click("Eve-1")
  tab.click("Faulty: replace it, and don't pass it on")
  tab.click("Save")
  expect cells(tab, "Eve-1").ends_with("16 GB / 256 GB|2024|Eve|Retired")
}
