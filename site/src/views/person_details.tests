import test_tabs { css, in_row, role }
import ../pages { headline, open_with }
import ../rules/fixtures { two_model_office }

with test_tabs

test "someone's details compare what they need, have and get" {
  tab = open_with(two_model_office(2000))
  tab.click("Open Ana")
  expect tab.is_visible("Gets Eve-1 (Old 16) from Eve on Mon, Jan 11.")
  expect tab.texts(in_row("Memory", css("td"))) == ["Memory", "16 GB", "8 GB", "16 GB"]
  expect tab.texts(css(".comparison .warning")) == ["8 GB"]
}

test "excluding someone takes them out of their chain" {
  tab = open_with(two_model_office(2000))
  tab.click("Open Ana")
  tab.click("Exclude")
  expect headline(tab) == "1 new laptop helps 2 of 3 people"
  expect tab.texts(css("button.stop b")) == ["Eve", "Sal"]
}

test "only suitable laptops can be promised, and the plan keeps the promise" {
  tab = open_with(two_model_office(2000))
  tab.click("Open Ana")
  tab.press_in("Promise them a laptop", "down")
  expect tab.texts(role(:option)) == ["any suitable laptop", "a new Big", "Eve-1 (Old 16) from Eve"]
  tab.click(role(:option, "a new Big"))
  expect headline(tab) == "1 new laptop helps 2 of 3 people"
  expect tab.texts(css("button.stop b")) == ["Ana", "Sal"]

  tab.click("Open Ana")
  tab.click("Release the promise")
  expect headline(tab) == "1 new laptop helps 3 of 3 people"
}

test "a pinned laptop stays pinned when there's money for a better plan" {
  tab = open_with(two_model_office(800))
  tab.click("Open Sal")
  tab.click("Pin this laptop")
  tab.type("Budget", "2000")
  tab.press("enter")
  expect headline(tab) == "1 new laptop helps 1 of 3 people"
  tab.click("Open Eve")
  expect tab.is_visible("Still waiting. A new Big costs $2,000, and $1,200 is left.")
}
