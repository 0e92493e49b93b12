import test_tabs { css, open_tab }
import ./pages { wait_for_plan }

with test_tabs

test "a first visit shows a plan for the example company" {
  tab = open_tab("/")
  wait_for_plan(tab)
  expect tab.texts(css("h1")) == ["20 new laptops help 54 of 60 people"]
}
