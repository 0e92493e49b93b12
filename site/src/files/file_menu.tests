import test_tabs { css }
import ../pages { headline, open_copy, open_on, open_with }
import ../rules/fixtures { two_model_office }

with test_tabs

test "a saved copy brings back the fleet and its promises" {
  tab = open_with(two_model_office(2000))
  tab.click("Pin chain 1")
  saved = pages.save_copy(tab)
  tab.click("More")
  tab.click("Load the example")
  tab.click("Replace")
  expect headline(tab) == "20 new laptops help 54 of 60 people"

  open_copy(tab, saved)
  tab.click("Replace")
  expect headline(tab) == "1 new laptop helps 3 of 3 people" and tab.count(css(".decision")) == 3
}

test "a file in which someone holds two laptops, or that isn't JSON, is refused" {
  tab = open_with(two_model_office(2000))
  good = json.encode(Document { fleet: two_model_office(0) })
  open_copy(tab, each("hello", good.replace(`"holder":2`, `"holder":1`)))
  expect tab.is_visible("That isn't a copy that this page saved, or it has been damaged.")
  expect tab.is_disabled("Undo")
}

test "a file in which two laptops have one tag is refused, and the plan stays" {
  tab = open_with(two_model_office(2000))
  open_copy(tab, json.encode(Document { fleet: two_model_office(0) }).replace("Ana-1", "Eve-1"))
  expect tab.is_visible(
    "That copy has “Eve-1” twice. Change one in a text editor, and open it again."
  )
  expect headline(tab) == "1 new laptop helps 3 of 3 people" and tab.is_disabled("Undo")
}

test "a file in which a technician's hours run backward is refused" {
  tab = open_with(two_model_office(2000))
  open_copy(tab, json.encode(Document { fleet: two_model_office(0) }).replace("17:00", "08:00"))
  expect tab.is_visible("That isn't a copy that this page saved, or it has been damaged.")
}

test "starting again asks first" {
  tab = open_with(two_model_office(2000))
  tab.click("More")
  tab.click("Start with an empty fleet")
  tab.click("Cancel")
  expect headline(tab) == "1 new laptop helps 3 of 3 people"
}

test "opening a copy of what's already here keeps its plan" {
  tab = open_with(two_model_office(2000))
  open_copy(tab, json.encode(Document { fleet: two_model_office(2000) }))
  tab.click("Replace")
  expect headline(tab) == "1 new laptop helps 3 of 3 people"
}

// The page's first version would have opened this, and kept it in the browser.
fn with_a_tag_twice() -> Text {
  json.encode(Document { fleet: two_model_office(0) }).replace("Ana-1", "Eve-1")
}

test "saved work that can't be read can be downloaded, mended and opened" {
  tab = open_on(with_a_tag_twice())
  tab.click("Download what was saved")
  rescued = tab.downloads()[0].text()
  open_copy(tab, rescued)
  expect tab.is_visible(
    "That copy has “Eve-1” twice. Change one in a text editor, and open it again."
  )

  (before, some(after)) = rescued.cut_text("Eve-1") else panic("the tag is gone")
  open_copy(tab, "{before}Eve-2{after}")
  expect headline(tab) == "Buying nothing helps 0 of 3 people"
}

test "whatever couldn't be read can still be downloaded, whatever is done next" {
  set_time_limit(120s)
  saved = each(with_a_tag_twice(), "\{\"fleet\": cut sh")
  tab = open_on(saved)
  for button in each<List<Text>>([], ["Plan for your own fleet"], ["Pin chain 1", "Undo"]) {
    tab.click(button)
  }

  if each(false, true) { tab.reload() }
  tab.click("More")
  tab.click("Download the work that couldn't be read")
  expect tab.downloads()[0].text() == saved
}

test "that download isn't offered if everything could be read" {
  tab = open_with(two_model_office(0))
  tab.click("More")
  expect tab.is_visible("Load the example")
  expect not tab.is_visible("Download the work that couldn't be read")
}
