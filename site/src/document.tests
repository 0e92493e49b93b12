import ./planner/planner { make_plan }
import ./planner/random_fleets { each_fleet }
import ./rollouts { begin, plan_of }
import ./rules/fixtures {
  cupboard, laptop_tagged, monday, one_model_office, person_named, set_wiped, two_model_office,
}
import ./rules/workshop { Technician, on_the_hour }

// Ana is promised laptop 2, which is Eve's, and Sal is promised laptop 3, which is Ana's.
fn good_copy() -> Text {
  var team = two_model_office(2000)
  team.set_standing(person_named(team, "Ana"), :promised(:used(laptop_tagged(team, "Eve-1"))))
  team.set_standing(person_named(team, "Sal"), :promised(:used(laptop_tagged(team, "Ana-1"))))
  team.save_technician(none, Technician { name: "Lee", from: on_the_hour(9), to: on_the_hour(13) })
  team.workshop.days_off = [12, 13].map(day => monday.with_day(day))
  json.encode(Document { fleet: team })
}

fn opens_after_replacing(before: Str, after: Str) -> Bool {
  expect good_copy().contains(before)
  read_copy(good_copy().replace(before, after)) is not none
}

// Each edit that's refused follows one like it that's harmless.
test opens_after_replacing {
  `"Ana"`, `"Ann"`                                 => true
  `"Ana"`, `"Eve"`                                 => false
  `"Ana"`, `" EVE "`                               => false
  `"Ana-1"`, `"Ana-2"`                             => true
  `"Ana-1"`, `"Eve-1"`                             => false
  `"Ana-1"`, `"eve-1"`                             => false
  `"Small"`, `"Tiny"`                              => true
  `"Small"`, `"big"`                               => false
  `"Ana's role"`, `"Sales"`                        => true
  `"Ana's role"`, `"Eve's Role"`                   => false
  `"used":3`, `"used":1`                           => true
  `"used":3`, `"used":2`                           => false
  `"used":3`, `"used":9`                           => false
  `"role":3`, `"role":1`                           => true
  `"role":3`, `"role":9`                           => false
  `"holder":3`, `"holder":null`                    => true
  `"holder":3`, `"holder":9`                       => false
  `"holder":3,"is_wiped":false`, `"is_wiped":true` => true
  `"holder":3,"is_wiped":false`, `"holder":3,"is_wiped":true` => false
  `"Lee"`, `"Lou"`                                 => true
  `"Lee"`, `"sam"`                                 => false
  `"17:00:00"`, `"09:01:00"`                       => true
  `"17:00:00"`, `"09:00:00"`                       => false
  `"2027-01-13"`, `"2027-01-14"`                   => true
  `"2027-01-13"`, `"2027-01-12"`                   => false
}

fn repeat_after_replacing(before: Str, after: Str) -> Text? {
  repeated_name_in(good_copy().replace(before, after))
}

test repeat_after_replacing {
  `"Ana"`, `"EVE"`               => "EVE"
  `"Ana-1"`, `"eve-1"`           => "eve-1"
  `"Big"`, `"small"`             => "small"
  `"Ana's role"`, `"Eve's Role"` => "Eve's Role"
  `"Lee"`, `"sam"`               => "sam"
  `"Lee"`, `"Eve"`               => none
  `"holder":3`, `"holder":9`     => none
}

// Eve has the Big, Ana has E1, and A1 is still to be wiped.
fn begun_copy() -> Text {
  var rollout = begin(one_model_office())
  rollout.tick_first(4)
  json.encode(rollout.saved)
}

fn begun_opens_after_replacing(before: Str, after: Str) -> Bool {
  expect begun_copy().contains(before)
  _ = plan_of(read_copy(begun_copy().replace(before, after)) else return false)
  true
}

test begun_opens_after_replacing {
  `"budget":2000.00`, `"budget":2000.01`                 => true
  `"budget":2000.00`, `"budget":1999.99`                 => false
  `"model":1,`, `"model":2,`                             => false
  `"person":1`, `"person":2`                             => false
  `"over_at":810`, `"over_at":809`                       => true
  `"over_at":810`, `"over_at":811`                       => false
  `"over_at":810`, `"over_at":629`                       => false
  `"start":540`, `"start":0`                             => true
  `"start":540`, `"start":-1`                            => false
  `"start":540`, `"start":585`                           => false
  `"end":840,"over_at":840`, `"end":1439,"over_at":1439` => true
  `"end":840,"over_at":840`, `"end":1440,"over_at":1440` => false
  `{"set_up":[1,1,1]}`, `{"set_up":[2,1,1]}`             => false
  `"set_ups":[{"set_up":[1,1,1]}]`, `"set_ups":[]`       => false
  `"set_ups":[`, `"set_ups":[{"set_up":[2,1,1]},`        => false
  `{"wipe":1}`, `{"wipe":9}`                             => false
  `{"wipe":2}`, `{"wipe":9}`                             => true
  `"handed":[[1,{"new":1}],[2,{"used":1}]]`, `"handed":[[1,{"new":1}]]` => false
  `[2,{"used":1}]]`, `[2,{"used":1}],[3,{"used":1}]]`    => false
  `[3,{"used":2}]`, `[3,{"used":9}]`                     => true
  `"holder":1`, `"holder":null`                          => true
  `"standing":"open"`, `"standing":"promised_any"`       => true
  `"standing":"open"`, `"standing":"excluded"`           => false
}

test "a copy in which a laptop was handed out with no wipe opens only if it's marked" {
  var team = cupboard()
  set_wiped(edit team, "K1", true)
  var rollout = begin(team)
  rollout.tick_first(1)
  text = json.encode(rollout.saved)
  expect read_copy(text) == rollout.saved
  expect read_copy(text.replace(`"is_wiped":true`, `"is_wiped":false`)) is none
}

// This has every field, as the page's first version wrote it.
const first_version = [
  `{"fleet":{"roles":[[4,{"name":"Sales","needs":{"system":"mac","processor":"fast","memory":8,`,
  `"storage":128,"has_graphics":false,"is_light":true,"max_age":3}}]],`,
  `"people":[[7,{"name":"Sal","role":4,"is_urgent":true,"standing":{"promised":{"used":5}}}],`,
  `[2,{"name":"Eve","role":4,"is_urgent":false,"standing":"excluded"}]],`,
  `"laptops":[[5,{"tag":"LT-1","model":"Book","specs":{"system":"mac","processor":"top",`,
  `"memory":16,"storage":256,"has_graphics":true,"is_light":false},"year":2024,`,
  `"is_faulty":true,"holder":2}]],`,
  `"models":[[1,{"name":"Wren","specs":{"system":"linux","processor":"basic","memory":4,`,
  `"storage":64,"has_graphics":false,"is_light":true},"price":799.95}]],`,
  `"policy":{"budget":2000.00,"currency":"eur","retire_age":5},`,
  `"workshop":{"first_day":"2027-01-11","days_off":["2027-01-12"],`,
  `"technicians":[{"name":"Sam","from":"09:00:00","to":"17:00:00"}],`,
  `"timings":{"set_up":40,"hand_over":20,"wipe_start":10,"wipe_run":90}}},`,
  `"last_moves":[[7,{"new":1}]],"is_example":true}`,
].join("")

test "a copy from the first version opens, and is saved again with all that it had" {
  expect read_copy(first_version).map(opened => json.encode(opened))
    == first_version
      .replace(`{"fleet"`, `{"stet_version":2,"fleet"`)
      .replace(`"holder":2`, `"holder":2,"is_wiped":false`)
      .replace(`"is_example"`, `"keeps_last_moves":false,"is_example"`)
}

test "a repeated name is found in a copy from the first version too" {
  expect repeated_name_in(first_version.replace(`"Sal"`, `"eve"`)) == "Eve"
}

test "opening a saved copy gives the same plan again" (seed: u32) {
  var team = each_fleet(seed, 20)
  last_moves = make_plan(team).moves
  team.policy.budget = 5000
  saved = Document { fleet: team, last_moves }
  opened = read_copy(json.encode(saved)) else panic("the copy was refused")
  expect opened == saved
  expect make_plan(opened.fleet, last_moves: opened.last_moves)
    == make_plan(team, last_moves: last_moves)
}
