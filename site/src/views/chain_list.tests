import test_tabs { BrowserTab, css }
import ../example { example_fleet }
import ../pages { jobs_left, open_with }
import ../rules/fixtures {
  add_person, add_spare, empty_fleet, monday, person_named, two_model_office, with_memory,
}
import ../rules/records { Model, Price }
import ../rules/specs { Needs, Specs }

with test_tabs

fn drawn(tab: BrowserTab) -> Text {
  tab.texts(css(".stop > b, .stop > small, .arrow > *")).join("|")
}

test "a chain shows each laptop, who gets it and when" {
  expect drawn(open_with(two_model_office(2000)))
    == "$2,000"
      + "|Big|new|Eve|Eve's role|Mon, Jan 11"
      + "|Old 16|Eve-1|Ana|Ana's role|Mon, Jan 11"
      + "|Old 8|Ana-1|Sal|Sal's role|Tue, Jan 12"
      + "|Old 4|Sal-1|Retired"
}

test "a chain can start and end in stock" {
  var team = two_model_office(0)
  add_spare(edit team, "Spare", with_memory(16))
  team.set_standing(person_named(team, "Sal"), :excluded)
  expect drawn(open_with(team))
    == "Stock|Old 16|Spare|Ana|Ana's role|Mon, Jan 11|Old 8|Ana-1|To stock"
}

test "the search finds a chain by a name or a tag" {
  tab = open_with(two_model_office(2000))
  tab.type("Find in the chains", each("ana ", "sal-1"))
  expect tab.count(css(".chain")) == 1
  tab.type("Find in the chains", "Zed")
  expect tab.count(css(".chain")) == 0 and tab.is_visible("No chain has “Zed” in it.")
}

test "a one-person chain doesn't stretch across the page" {
  tab = open_with(example_fleet(monday))
  tab.resize(1280, 800)
  expect tab.texts(css(".chain header .muted"))[2..4] == ["1 person", "4 people"]
  cards = tab.bounding_boxes(css(".chain"))
  expect cards[3].width > 1200.0 and cards[2].width < 600.0
}

test "the plan spends up to $100 more to leave alone someone whose laptop is fine" {
  (price_of_big, jobs) = each<(Price, List<Text>)>(
    (1901, ["11 Sam 09:00 Set up a new Air", "11 Sam 09:45 Give Ned a new Air"]),
    (
      1899,
      [
        "11 Sam 09:00 Set up a new Big",
        "11 Sam 09:45 Give Fay a new Big",
        "11 Sam 10:15 Wipe Fay-1 (Old 16)",
        "11 Sam 13:30 Give Ned Fay-1 (Old 16)",
      ],
    ),
  )

  var team = empty_fleet(2000)
  light = Specs { ..with_memory(16), is_light: true }
  team.save_model(none, Model { name: "Air", specs: light, price: 2000 })
  team.save_model(none, Model { name: "Big", specs: with_memory(32), price: price_of_big })
  add_person(edit team, "Fay", Needs { memory: 8 }, light, year: 2027)
  add_person(edit team, "Ned", Needs { memory: 8, is_light: true }, none)
  expect jobs_left(open_with(team)) == jobs
}
