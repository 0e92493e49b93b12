// Edits and imports once a rollout has begun, which mustn't undo a job that's done.
import test_tabs { css, open_tab }
import ../pages {
  change_field, downloaded_jobs, exclude, go_to, import_sheet, jobs_left, open_begun, saved_text,
  sheet_of, wait_for_plan,
}

with test_tabs

type Attempt = remove_eve | remove_e1 | exclude_eve | start_later

test "an edit that would undo a done job is refused with the reason, and changes nothing" {
  set_time_limit(120s)
  tab = open_begun()
  before = saved_text(tab)
  reason = match each(Attempt.all) {
    :remove_eve => {
      for button in ["People", "Eve", "Edit", "Remove"] { tab.click(button) }

      "A job that's done names Eve, so Eve can't be removed."
    }
    :remove_e1 => {
      for button in ["Laptops", "E1", "Remove"] { tab.click(button) }

      "A job that's done names E1, so E1 can't be removed."
    }
    :exclude_eve => {
      exclude(tab, "Eve")
      "Eve's handover is done, so they can't be excluded"
    }
    :start_later => {
      go_to(tab, "Time and settings")
      tab.type(css("input[type=date]:not([name])"), "2027-03-09")
      tab.press("enter")
      expect tab.is_visible("This can't change while a job is ticked.")
      "The first day can't change while a job is ticked."
    }
  }

  expect tab.has_text(css("body"), reason) and saved_text(tab) == before
}

test "a greater need leaves Eve with the Big, and changes no job" {
  tab = open_begun()
  before = downloaded_jobs(tab)
  change_field(tab, "Roles", "Eve's role", "Least memory (GB)", "64")
  expect downloaded_jobs(tab) == before
}

const eve = "Eve,Eve's role,E1,16"
const ana = "Ana,Ana's role,A1,8"
const sal = "Sal,Sal's role,S1,4"

test "an import that would undo a done job is refused with the reason, and changes nothing" {
  set_time_limit(120s)
  tab = open_begun()
  before = saved_text(tab)
  (people, replaces, reason) = each<(List<Str>, Bool, Str)>(
    ([ana, sal], true, "names Eve, so Eve can't be removed."),
    (["Eve,Eve's role,E2,16", ana, sal], true, "names E1, so E1 can't be removed."),
    (
      ["Eve,Eve's role,A1,8", "Ana,Ana's role,E1,16", sal],
      true,
      "names Eve, so the laptop that they held",
    ),
    (["Sal,Sal's role,e1,16"], false, "names Eve, so the laptop that they held"),
  )
  import_sheet(tab, sheet_of(people), replaces: replaces)
  expect tab.has_text(css("dialog"), reason) and saved_text(tab) == before
}

test "a replacing import goes by names and tags, and keeps the ticks and every time" {
  tab = open_begun()
  before = downloaded_jobs(tab)
  import_sheet(tab, sheet_of([sal, ana, "EVE,Eve's role,e1,16"]), replaces: true)
  tab.click("Replace")
  respelled = before.map(line => {
    line
      .replace("Eve", "EVE")
      .replace("E1", "e1")
      .replace("Old 16", "Old")
      .replace("Old 8", "Old")
      .replace("Old 4", "Old")
  })

  expect downloaded_jobs(tab) == respelled
}

test "a newcomer in a replacing import doesn't get the appointment of someone who has gone" {
  tab = open_begun()
  import_sheet(tab, sheet_of([eve, "Kit,Sal's role,K1,4"]), replaces: true)
  tab.click("Replace")
  expect jobs_left(tab) == ["08 Sam 13:30 Give Kit E1 (Old)", "08 Sam 14:00 Wipe K1 (Old)"]
}

test "a replacing import is checked against what another tab ticks while it's asking" {
  tab = open_begun()
  import_sheet(tab, sheet_of([eve, sal]), replaces: true)
  other = open_tab("/")
  go_to(other, "Work sheets")
  other.click("Done: Give Ana E1 (Old 16)")
  ticked = saved_text(other)
  wait_for_plan(tab)
  tab.click("Replace")
  expect tab.has_text(css("dialog"), "Ana can't be removed.") and saved_text(tab) == ticked
}
