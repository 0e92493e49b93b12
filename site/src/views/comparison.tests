import test_tabs { css, open_tab }
import ../pages { wait_for_plan }

test "every feature is compared, and those that fall short are marked" with test_tabs {
  tab = open_tab("/")
  wait_for_plan(tab)
  tab.click("Open Dmitri Orlov")
  expect tab.texts(css(".comparison :is(th, td)")).chunks(4).map(row => row.join("|")) == [
    "Feature|Engineer needs|Has Heron 15|Gets Forge 16",
    "Condition|Working|Faulty|Working",
    "System|Any|Windows|Windows",
    "Processor|Fast|Standard|Top",
    "Memory|32 GB|8 GB|32 GB",
    "Storage|512 GB|256 GB|1000 GB",
    "Graphics|Any|Built in|Graphics card",
    "Weight|Any|Heavy|Heavy",
    "Age|Up to 4 years|4 years|New",
  ]
  expect tab.texts(css(".comparison .warning")) == ["Faulty", "Standard", "8 GB", "256 GB"]
}
