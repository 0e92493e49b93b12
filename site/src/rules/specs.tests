const office = Specs { system: :windows, processor: :standard, memory: 16, storage: 256 }

test "a laptop that has exactly what's needed is good enough" {
  needs = Needs { system: :windows, processor: :standard, memory: 16, storage: 256, max_age: 3 }
  expect Hardware { specs: office, age: 3 }.meets(needs)
  expect Hardware { specs: office, age: 4 }.shortfalls(needs) == [:age]
}

test "every shortfall is named" {
  needs = Needs {
    system: :mac,
    processor: :fast,
    memory: 17,
    storage: 257,
    has_graphics: true,
    is_light: true,
    max_age: 0,
  }

  expect Hardware { specs: office, age: 1, is_faulty: true }.shortfalls(needs) == Aspect.all
}

test "a faulty laptop suits nobody" {
  expect not Hardware { specs: office, is_faulty: true }.meets(Needs {})
}

test "an improvement is better in some way and worse in none" {
  current = Hardware { specs: office, age: 2 }
  expect Hardware { specs: office, age: 1 }.improves_on(current)
  expect not current.improves_on(current)
  expect not Hardware { specs: Specs { ..office, memory: 64, storage: 128 } }.improves_on(current)
  expect not Hardware { specs: Specs { ..office, system: :mac } }.improves_on(current)
}
