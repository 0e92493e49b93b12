// The company that a first visit shows. Sixty of its people need something better, and there's
// money for about twenty laptops. Everyone and everything in it is made up.
import locale
import ./rules/fleet { Fleet }
import ./rules/ids { PersonId }
import ./rules/records { Laptop, Model, Person, Price, Role }
import ./rules/specs { Gigabytes, Needs, Processor, Specs, System }
import ./rules/workshop { StartDate, Technician, Workshop, on_the_hour }

table Make | title: Str | system: System | processor: Processor | memory: Gigabytes
    | storage: Gigabytes | age: Int {
  forge   | "Forge 16"       | :windows | :top      | 32 | 1000 | 0
  swift   | "Swift 14"       | :windows | :fast     | 16 | 512  | 0
  wren    | "Wren 14"        | :windows | :standard | 8  | 256  | 0
  studio  | "Orchard Studio" | :mac     | :top      | 32 | 1000 | 0
  anvil   | "Anvil 15"       | :windows | :fast     | 32 | 512  | 1
  kestrel | "Kestrel Pro"    | :windows | :fast     | 16 | 512  | 2
  lark    | "Lark 13"        | :windows | :standard | 16 | 256  | 3
  heron   | "Heron 15"       | :windows | :standard | 8  | 256  | 4
  plover  | "Plover 14"      | :windows | :basic    | 8  | 128  | 5
  dodo    | "Dodo 15"        | :windows | :basic    | 4  | 128  | 7
  book    | "Orchard Book"   | :mac     | :fast     | 16 | 512  | 3
  air     | "Orchard Air"    | :mac     | :standard | 8  | 256  | 6
}

fn Make.specs(self) -> Specs {
  Specs {
    system: @system,
    processor: @processor,
    memory: @memory,
    storage: @storage,
    has_graphics: self is :forge | :studio,
    is_light: self is :swift | :kestrel | :lark | :air,
  }
}

const prices: List<(Make, Price)> = [(:forge, 1949), (:studio, 2399), (:swift, 1349), (:wren, 899)]

table Team   | title: Str   | needs: Needs {
  engineer   | "Engineer"   | Needs { processor: :fast, memory: 32, storage: 512, max_age: 4 }
  designer   | "Designer"   | Needs { system: :mac, memory: 32, has_graphics: true }
  analyst    | "Analyst"    | Needs { system: :windows, processor: :fast, memory: 16 }
  marketing  | "Marketing"  | Needs { system: :mac, memory: 16, storage: 512 }
  sales      | "Sales"      | Needs { processor: :standard, memory: 16, is_light: true }
  support    | "Support"    | Needs { system: :windows, processor: :standard, memory: 8 }
  front_desk | "Front desk" | Needs { memory: 8, storage: 128 }
}

// Each group has the same role and the same make of laptop.
const groups: List<(Team, Make?, Str)> = [
  (:engineer, :kestrel, "Priya Nair, Tomás Vega, Ingrid Holm, Kofi Mensah, Mei Tanaka"),
  (:engineer, :kestrel, "Omar Haddad, Lena Fischer, Ravi Menon, Sofia Rossi, Jonas Berg"),
  (:engineer, :heron, "Amara Obi, Felix Wolf, Yuna Park, Dmitri Orlov"),
  (:engineer, none, "Noor Rahman"),
  (:engineer, :anvil, "Carla Diaz, Henrik Dahl, Wei Zhang, Tariq Aziz"),
  (:designer, :book, "Elise Moreau, Kenji Sato, Zara Malik, Bruno Costa"),
  (:analyst, :lark, "Grace Okafor, Liam Doyle, Anika Shah, Marek Novak, Chloe Tan"),
  (:analyst, :plover, "Idris Bello, Nina Petrov, Hugo Blanc, Farah Said"),
  (:analyst, :kestrel, "Oscar Lind, Tess Byrne"),
  (:marketing, :air, "Maya Cohen, Diego Luna, Freya Ross, Jamal Reed, Ivy Chen"),
  (:marketing, :book, "Pablo Ruiz"),
  (:sales, :heron, "Ben Carter, Aisha Khan, Luca Conti, Hana Kim, Owen Price, Rosa Marín"),
  (:sales, :heron, "Theo Adams, Salma Nasser, Erik Lund, Dana Weiss"),
  (:sales, :dodo, "Victor Silva, Joy Achebe, Colm Ryan"),
  (:sales, :lark, "Nadia Karim, Pete Walsh, Lucia Ferro"),
  (:support, :plover, "Ali Demir, Ruth Baker, Sven Olsen, Tia Moana, Gus Romero, Esme Clark"),
  (:support, :dodo, "Kiran Rao, Molly Shaw, Andre Lopes"),
  (:support, :heron, "Bea Santos, Ian Frost, Lola Ade, Max Keller"),
  (:front_desk, :dodo, "June Ito, Walt Harris, Pia Larsen, Sami Aho, Edith Cole"),
  (:front_desk, :plover, "Ned Burke"),
]

const urgent = ["Noor Rahman", "Dmitri Orlov", "Ben Carter"]
const with_faulty_laptops = ["Dmitri Orlov", "Dana Weiss"]

// The first day of a fleet that the page starts by itself.
pub fn next_monday() -> StartDate {
  monday = locale.local_date(Clock.now())?.monday().plus_days(7) else panic("the clock is wrong")
  StartDate(monday)
}

pub fn blank_fleet(first_day: StartDate) -> Fleet {
  technician = Technician { name: "Technician", from: on_the_hour(9), to: on_the_hour(17) }
  Fleet(Workshop { first_day, technicians: [technician] })
}

pub fn example_fleet(first_day: StartDate) -> Fleet {
  var fleet = blank_fleet(first_day)
  fleet.policy.budget = 39_000
  fleet.workshop.technicians = [
    Technician { name: "Sam", from: on_the_hour(9), to: on_the_hour(17) },
    Technician { name: "Alex", from: on_the_hour(9), to: on_the_hour(13) },
  ]
  fill(edit fleet) catch _ { panic("the example uses a name twice") }
  fleet
}

fn fill(edit fleet: Fleet) {
  for (make, price) in prices {
    fleet.save_model(none, Model { name: make.title, specs: make.specs(), price })
  }

  roles = Team.all.map(team => fleet.save_role(none, Role { name: team.title, needs: team.needs }))
  for (team, make, names) in groups {
    for name in names.split_text(", ") {
      holder = fleet.save_person(none, Person {
        name,
        role: roles[Int(team)],
        is_urgent: urgent.has(name),
      })

      add_laptop(edit fleet, make else continue, holder, with_faulty_laptops.has(name))
    }
  }

  for make in [Make.lark, :heron] { add_laptop(edit fleet, make, none, false) }
}

fn add_laptop(edit fleet: Fleet, make: Make, holder: PersonId?, is_faulty: Bool) {
  tag = "LT-{101 + fleet.laptops.size}"
  year = fleet.workshop.first_day.year - make.age
  fleet.save_laptop(none, Laptop {
    tag,
    model: make.title,
    specs: make.specs(),
    year,
    is_faulty,
    holder,
  })
}
