// What a laptop has, what a role needs, and whether the one meets the other.

pub type Gigabytes = Int where it >= 0, "Enter a number of gigabytes."
pub type Years = Int where it >= 0, "Enter a number of years."

pub table System | label: Str {
  windows        | "Windows"
  mac            | "macOS"
  linux          | "Linux"
}

pub table Processor | label: Str | rank: Int {
  basic             | "Basic"    | 1
  standard          | "Standard" | 2
  fast              | "Fast"     | 3
  top               | "Top"      | 4
}

// The processors are listed from the slowest up, as the editors offer them.
claim every one: Processor {
  every other: Processor { (one.rank < other.rank) == (Int(one) < Int(other)) }
}

pub data Specs {
  system: System,
  processor: Processor,
  memory: Gigabytes,
  storage: Gigabytes,
  has_graphics: Bool = false,
  is_light: Bool = false,
}

// The least that a role can work with. The defaults ask for nothing.
pub data Needs {
  system: System? = none,
  processor: Processor = :basic,
  memory: Gigabytes = 0,
  storage: Gigabytes = 0,
  has_graphics: Bool = false,
  is_light: Bool = false,
  max_age: Years? = none,
}

// All that decides whether a laptop, new or used, is good enough for someone.
pub data Hardware { specs: Specs, age: Int = 0, is_faulty: Bool = false }

// The ways in which a laptop can fall short.
pub table Aspect | label: Str  | complaint: Str {
  condition      | "Condition" | "Faulty"
  system         | "System"    | "Wrong system"
  processor      | "Processor" | "Too slow"
  memory         | "Memory"    | "Low memory"
  storage        | "Storage"   | "Low storage"
  graphics       | "Graphics"  | "No graphics card"
  weight         | "Weight"    | "Too heavy"
  age            | "Age"       | "Too old"
}

pub fn Hardware.falls_short(self, needs: Needs, aspect: Aspect) -> Bool {
  match aspect {
    :condition => @is_faulty
    :system => needs.system is some(system) and system != @specs.system
    :processor => @specs.processor.rank < needs.processor.rank
    :memory => @specs.memory < needs.memory
    :storage => @specs.storage < needs.storage
    :graphics => needs.has_graphics and not @specs.has_graphics
    :weight => needs.is_light and not @specs.is_light
    :age => needs.max_age is some(limit) and @age > limit
  }
}

pub fn Hardware.shortfalls(self, needs: Needs) -> List<Aspect> {
  Aspect.all.filter(aspect => @falls_short(needs, aspect))
}

pub fn Hardware.meets(self, needs: Needs) -> Bool {
  claim result
    == (not @is_faulty
      and (needs.system is none or needs.system == @specs.system)
      and @specs.processor.rank >= needs.processor.rank
      and @specs.memory >= needs.memory
      and @specs.storage >= needs.storage
      and (@specs.has_graphics or not needs.has_graphics)
      and (@specs.is_light or not needs.is_light)
      and @age <= (needs.max_age else @age))

  not Aspect.all.any(aspect => @falls_short(needs, aspect))
}

// Whether someone who is content with `current` would gain by the change. Weight is left to their
// role's needs, so that a light laptop can be freed for someone who travels.
pub fn Hardware.improves_on(self, current: Hardware) -> Bool {
  @is_no_worse_than(current) and not current.is_no_worse_than(self)
}

fn Hardware.is_no_worse_than(self, other: Hardware) -> Bool {
  @specs.system == other.specs.system
    and @specs.processor.rank >= other.specs.processor.rank
    and @specs.memory >= other.specs.memory
    and @specs.storage >= other.specs.storage
    and (@specs.has_graphics or not other.specs.has_graphics)
    and @age <= other.age
}
