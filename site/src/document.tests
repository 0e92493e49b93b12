import ./rules/fixtures { laptop_tagged, office, person_named }

// Ana is promised laptop 2, which is Eve's, and Sal is promised laptop 3, which is Ana's.
fn good_copy() -> Text {
  var team = office(2000)
  team.set_standing(person_named(team, "Ana"), :promised(:used(laptop_tagged(team, "Eve-1"))))
  team.set_standing(person_named(team, "Sal"), :promised(:used(laptop_tagged(team, "Ana-1"))))
  json.encode(Document { fleet: team })
}

fn opens_after_replacing(before: Str, after: Str) -> Bool {
  expect good_copy().contains(before)
  json.try_decode<Document>(good_copy().replace(before, after)) is not none
}

// Each edit that's refused follows one like it that's harmless.
test opens_after_replacing {
  `"Ana"`, `"Ann"`               => true
  `"Ana"`, `"Eve"`               => false
  `"Ana"`, `" EVE "`             => false
  `"Ana-1"`, `"Ana-2"`           => true
  `"Ana-1"`, `"Eve-1"`           => false
  `"Ana-1"`, `"eve-1"`           => false
  `"Small"`, `"Tiny"`            => true
  `"Small"`, `"big"`             => false
  `"Ana's role"`, `"Sales"`      => true
  `"Ana's role"`, `"Eve's Role"` => false
  `"used":3`, `"used":1`         => true
  `"used":3`, `"used":2`         => false
  `"used":3`, `"used":9`         => false
  `"role":3`, `"role":1`         => true
  `"role":3`, `"role":9`         => false
  `"holder":3`, `"holder":null`  => true
  `"holder":3`, `"holder":9`     => false
}
