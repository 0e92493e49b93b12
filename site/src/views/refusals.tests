// The ticket's case 7.
import test_tabs { css }
import ../pages { change_field, downloaded_jobs, exclude, go_to, open_begun, saved_text }

with test_tabs

type Attempt = remove_eve | remove_e1 | exclude_eve | start_later

test "an edit that would undo a done job is refused with the reason, and changes nothing" {
  set_time_limit(120s)
  tab = open_begun()
  before = saved_text(tab)
  reason = match each(Attempt.all) {
    :remove_eve => {
      for button in ["People", "Eve", "Edit", "Remove"] { tab.click(button) }

      "A job that's done names Eve, so Eve can't be removed."
    }
    :remove_e1 => {
      for button in ["Laptops", "E1", "Remove"] { tab.click(button) }

      "A job that's done names E1, so E1 can't be removed."
    }
    :exclude_eve => {
      exclude(tab, "Eve")
      "Eve's handover is done, so they can't be excluded"
    }
    :start_later => {
      go_to(tab, "Time and settings")
      tab.type(css("input[type=date]:not([name])"), "2027-03-09")
      expect tab.is_visible("This can't change while a job is ticked.")
      "The first day can't change while a job is ticked."
    }
  }

  expect tab.has_text(css("body"), reason) and saved_text(tab) == before
}

test "a greater need leaves Eve with the Big, and changes no job" {
  tab = open_begun()
  before = downloaded_jobs(tab)
  change_field(tab, "Roles", "Eve's role", "Least memory (GB)", "64")
  expect downloaded_jobs(tab) == before
}
