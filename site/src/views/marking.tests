// Marking a laptop in stock as already wiped.
import test_tabs { BrowserTab, css }
import ../pages {
  WayBack, cells, come_back, go_to, headline, import_sheet, jobs_left, open_with, saved_text,
  wait_for_plan,
}
import ../rules/fixtures { cupboard }

with test_tabs

const four_jobs: List<Text> = [
  "08 Sam 09:00 Give Ana K1 (Old 16)",
  "08 Sam 09:30 Wipe A1 (Old 8)",
  "08 Sam 12:45 Give Sal A1 (Old 8)",
  "08 Sam 13:15 Wipe S1 (Old 4)",
]

const five_jobs: List<Text> = [
  "08 Sam 09:00 Wipe K1 (Old 16)",
  "08 Sam 12:15 Give Ana K1 (Old 16)",
  "08 Sam 12:45 Wipe A1 (Old 8)",
  "08 Sam 16:00 Give Sal A1 (Old 8)",
  "08 Sam 16:30 Wipe S1 (Old 4)",
]

fn toggle(tab: BrowserTab, tag: Str, box: Str = "Already wiped") {
  go_to(tab, "Laptops")
  for target in [tag, box, "Save"] { tab.click(target) }

  wait_for_plan(tab)
}

fn open_marked() -> BrowserTab {
  tab = open_with(cupboard())
  toggle(tab, "K1")
  tab
}

// Each tag on Laptops, with its badges after it.
fn tags(tab: BrowserTab) -> Text {
  go_to(tab, "Laptops")
  tab.texts(css(".name-cell > *")).join(" ")
}

fn start_of_chain(tab: BrowserTab) -> List<Text> {
  go_to(tab, "Chains")
  tab.texts(css(".chain li:first-child :is(b, small)"))
}

// Which of the four jobs' boxes can be clicked.
fn clickable(tab: BrowserTab) -> List<Bool> {
  go_to(tab, "Work sheets")
  four_jobs.map(job => not tab.is_disabled("Done: {job["08 Sam 09:00 ".size..]}"))
}

test "marking a laptop takes away its wipe, and Undo or unticking brings it back" {
  tab = open_marked()
  expect jobs_left(tab) == four_jobs and tags(tab) == "A1 E1 K1 Wiped S1"
  expect start_of_chain(tab) == ["Stock", "Already wiped"]
  expect headline(tab) == "Buying nothing helps 2 of 3 people"

  if each(false, true) { tab.click("Undo") } else { toggle(tab, "K1") }
  expect jobs_left(tab) == five_jobs and tags(tab) == "A1 E1 K1 S1"
  expect start_of_chain(tab) == ["Stock"]
}

test "a new laptop's box starts unticked" {
  tab = open_marked()
  tab.click("Add a laptop")
  expect not tab.is_checked("Already wiped")
}

test "its handover can be ticked at once, which lasts through a reload and in a saved copy" {
  set_time_limit(120s)
  var tab = open_marked()
  expect clickable(tab) == [true, false, false, false]
  tab.click("Done: Give Ana K1 (Old 16)")
  tab = come_back(tab, each(WayBack.all))
  expect clickable(tab) == [true, true, false, false] and jobs_left(tab) == four_jobs[1..]
  expect tags(tab) == "A1 E1 K1 Wiped S1"
  go_to(tab, "Chains")
  expect tab.is_visible("1 of 4 jobs is done.")
}

test "a marked laptop that's faulty stays in stock" {
  tab = open_marked()
  toggle(tab, "K1", box: "Faulty: replace it, and don't pass it on")
  expect tags(tab) == "A1 E1 K1 Faulty Wiped S1" and cells(tab, "K1").ends_with("In stock|In stock")
  go_to(tab, "Work sheets")
  expect tab.is_visible("This plan has no handovers, so there's no work to do.")
  go_to(tab, "Chains")
  expect headline(tab) == "Buying nothing helps 0 of 3 people"
}

fn sheet_for_k1(wiped: Str) -> Text {
  "Person,Tag,Model,Year,System,Processor,Memory,Storage,Wiped\n,K1,Old 16,2027,Windows,Standard,16,256,{wiped}"
}

test "an import can mark a laptop, and both downloads end in a Wiped column" {
  tab = open_with(cupboard())
  before = saved_text(tab)
  import_sheet(tab, sheet_for_k1("maybe"), screen: "Laptops")
  expect tab.is_visible("Line 2: Wiped is “maybe”, but has to be yes or no.")
  expect saved_text(tab) == before
  for button in ["Download a sample", "Cancel"] { tab.click(button) }

  import_sheet(tab, sheet_for_k1("yes"), screen: "Laptops")
  for button in ["More", "Download the inventory as CSV"] { tab.click(button) }

  [sample, inventory] = tab.downloads()
      .map(file => file.text().lines().map(line => "{line.cut_last(',').1 else ""}"))
    else panic("there are two downloads")
  expect inventory == ["Wiped", "no", "no", "no", "yes"]
  expect sample[0] == "Wiped" and not sample.has("yes")
  expect jobs_left(tab) == four_jobs
}

test "a laptop can't be both marked and held" {
  tab = open_marked()
  before = saved_text(tab)
  tag = each("E1", "K1")
  tab.click(tag)
  if tag == "E1" { tab.click("Already wiped") } else { tab.type(css("[name=holder]"), "Eve") }
  tab.click("Save")
  expect tab.is_visible("Eve has {tag}, and only a laptop in stock can be marked as already wiped.")
  expect saved_text(tab) == before
}

test "neither the form nor an import can unmark a laptop that was handed out with no wipe" {
  tab = open_marked()
  go_to(tab, "Work sheets")
  tab.click("Done: Give Ana K1 (Old 16)")
  before = saved_text(tab)
  if each(false, true) {
    toggle(tab, "K1")
  } else {
    import_sheet(tab, sheet_for_k1("no"), screen: "Laptops")
  }

  expect tab.is_visible(
    "K1 has been handed to Ana with no wipe, so it has to stay marked as already wiped."
  )
  expect saved_text(tab) == before
}
