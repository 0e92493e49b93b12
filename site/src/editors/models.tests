import test_tabs { css }
import ../pages { cells, headline, open_with }
import ../rules/fixtures { two_model_office }

with test_tabs

test "a cheaper model that's added is the one that's bought" {
  tab = open_with(two_model_office(1500))
  tab.click("Models")
  tab.click("Add a model")
  tab.type("Name", " Bargain ")
  tab.type("Price (USD)", "1499.50")
  tab.type("Memory (GB)", "32")
  tab.type("System", "Linux")
  tab.click("Light enough for travel")
  tab.click("Save")
  expect cells(tab, "Bargain")
    == "Bargain|Linux · Standard · 32 GB / 512 GB · Light"
      + "|Sal's role, Eve's role, Ana's role|$1,499.50"
  tab.click("Chains")
  expect headline(tab) == "1 new laptop helps 3 of 3 people"
}

test "a form with a mistake stays open and says what's wrong" {
  tab = open_with(two_model_office(1500))
  tab.click("Models")
  tab.click("Add a model")
  tab.type("Price (USD)", "-1")
  tab.click("Save")
  expect tab.texts(css(".field-error"))
    == ["This can't be left blank.", "Enter a price from 0 to 100,000."]
  tab.type("Name", "big")
  tab.type("Price (USD)", "1")
  tab.click("Save")
  expect tab.has_text(css("form"), "“big” is already in the list.")
  tab.click("Cancel")
  expect tab.is_disabled("Undo")
}

test "a model can be saved as it is, or removed" {
  tab = open_with(two_model_office(2000))
  tab.click("Models")
  tab.click("Big")
  tab.click("Save")
  expect tab.is_disabled("Undo")
  tab.click("Big")
  tab.click("Remove")
  tab.click("Chains")
  expect headline(tab) == "1 new laptop helps 1 of 3 people"
}
