import test_tabs { css }
import ../pages { open_with }
import ../rules/fixtures { add_person, person_named, two_model_office }
import ../rules/specs { Needs }

test "those who wait are listed with the reason, and the excluded aren't" with test_tabs {
  var team = two_model_office(1000)
  add_person(edit team, "Mo", Needs { system: :mac }, none)
  team.set_standing(person_named(team, "Ana"), :excluded)
  tab = open_with(team)
  expect tab.is_visible("2 still waiting")
  expect tab.texts(css(".waiter b")) == ["Eve", "Mo"]
  expect tab.texts(css(".waiter .complaints")) == ["Low memory", "No laptop"]
  expect tab.texts(css(".waiter small")) == [
    "A new Big costs $2,000, and $200 is left.",
    "No model for sale meets their needs, and no hand-me-down is free.",
  ]
}
