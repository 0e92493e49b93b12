// Plans for the office once its first three jobs are done: Eve has the Big, and E1 is wiped.
import ../reports/sheets { clock, workdays_of }
import ../rules/fixtures { laptop_tagged, model_named, one_model_office, person_named, role_of }
import ../rules/fleet { Fleet }
import ../rules/plan { Plan }
import ../rules/progress { Bought, Progress }
import ../rules/records { Laptop, Role }
import ../rules/specs { Needs }
import ./planner { make_plan }

fn planned(team: Fleet) -> Plan {
  (eve, big) = (person_named(team, "Eve"), model_named(team, "Big"))
  make_plan(team, progress: Progress {
    bought: [Bought { model: big, price: 2000, person: eve, set_ups: [:set_up(eve, big, 1)] }],
    done: make_plan(one_model_office()).jobs.filter((_, booking) => booking.start < 11 * 60),
    handed: Map.of_pairs([(eve, :new(big))]),
  })
}

fn jobs_in(plan: Plan) -> List<Text> {
  workdays_of(plan).flat_map(day => {
    day.sheets.flat_map(
      sheet => sheet.entries.map(it => "{day.date.day} {clock(it.start)} {it.title}")
    )
  })
}

test "whoever has had their handover keeps that laptop, whatever they need now" {
  var team = one_model_office()
  team.policy.budget = 9000
  team.save_role(role_of(team, "Eve"), Role { name: "Any", needs: Needs { memory: each(4, 64) } })
  expect jobs_in(planned(team)) == jobs_in(make_plan(one_model_office()))
}

test "a wiped laptop can go to someone else, and isn't wiped again" {
  var team = one_model_office()
  team.set_standing(person_named(team, "Ana"), :excluded)
  expect jobs_in(planned(team))[2..]
    == ["8 10:15 Wipe E1 (Old 16)", "8 13:30 Give Sal E1 (Old 16)", "8 14:00 Wipe S1 (Old 4)"]
}

test "a wiped laptop that turns out to be faulty is retired" {
  var team = one_model_office()
  e1 = laptop_tagged(team, "E1")
  team.save_laptop(e1, Laptop { ..team.laptops[e1], is_faulty: true })
  expect planned(team).fate(e1) == :retired and planned(team).timetable.slots.is_empty()
}

test "done jobs stay on a day that's now a day off" {
  var team = one_model_office()
  team.workshop.days_off = [team.workshop.first_day]
  expect jobs_in(planned(team))[2..4]
    == ["8 10:15 Wipe E1 (Old 16)", "9 09:00 Give Ana E1 (Old 16)"]
}
