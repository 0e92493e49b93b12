// How things are written, wherever they appear.
import locale
import time { Date }
import ../rules/fleet { Fleet }
import ../rules/records { Money, Source, Standing }
import ../rules/specs { Aspect, Hardware, Needs, Specs }

const max_names = 3

pub fn money(fleet: Fleet, amount: Money) -> Text { fleet.policy.currency.write(amount) }

pub fn some_of(names: [Text]) -> Text {
  if names.size <= max_names { return locale.list(names) }
  locale.list(names[..max_names] + ["{names.size - max_names} more"])
}

pub fn short_date(day: Date) -> Text {
  "{locale.date(day, :short_weekday)}, {locale.date(day, :month_and_day)}"
}

pub fn model_name(fleet: Fleet, source: Source) -> Text {
  match source {
    :new(id) => fleet.models[id].name
    :used(id) => fleet.laptops[id].model
  }
}

// Such as "a new Forge 16" or "LT-104 (Lark 13)".
pub fn laptop_name(fleet: Fleet, source: Source) -> Text {
  match source {
    :new(id) => "a new {fleet.models[id].name}"
    :used(id) => "{fleet.laptops[id].tag} ({fleet.laptops[id].model})"
  }
}

// Such as "LT-104 (Lark 13) from Ana".
pub fn laptop_and_origin(fleet: Fleet, source: Source) -> Text {
  :used(id) = source else return laptop_name(fleet, source)
  holder = fleet.laptops[id].holder else return "{laptop_name(fleet, source)} from stock"
  "{laptop_name(fleet, source)} from {fleet.people[holder].name}"
}

pub fn standing(fleet: Fleet, decided: Standing) -> Text {
  match decided {
    :open => ""
    :excluded => "Excluded"
    :promised_any => "Promised any suitable laptop"
    :promised(source) => "Promised {laptop_name(fleet, source)}"
  }
}

pub fn feature(hardware: Hardware, aspect: Aspect) -> Text {
  match aspect {
    :condition => if hardware.is_faulty { "Faulty" } else { "Working" }
    :system => hardware.specs.system.label
    :processor => hardware.specs.processor.label
    :memory => "{hardware.specs.memory} GB"
    :storage => "{hardware.specs.storage} GB"
    :graphics => if hardware.specs.has_graphics { "Graphics card" } else { "Built in" }
    :weight => if hardware.specs.is_light { "Light" } else { "Heavy" }
    :age => if hardware.age == 0 { "New" } else { hardware.age.with_noun("year", "years") }
  }
}

// The least that will do, or none if anything will.
pub fn need(needs: Needs, aspect: Aspect) -> Text? {
  match aspect {
    :condition => "Working"
    :system => "{(try needs.system).label}"
    :processor if needs.processor != :basic => "{needs.processor.label}"
    :memory if needs.memory > 0 => "{needs.memory} GB"
    :storage if needs.storage > 0 => "{needs.storage} GB"
    :graphics if needs.has_graphics => "Graphics card"
    :weight if needs.is_light => "Light"
    :age => "Up to {(try needs.max_age).with_noun("year", "years")}"
    else => none
  }
}

pub fn specs_line(has: Specs) -> Text {
  var line = "{has.system.label} · {has.processor.label} · {has.memory} GB / {has.storage} GB"
  if has.has_graphics { line += " · Graphics card" }
  if has.is_light { line += " · Light" }
  line
}
