// How things are written, wherever they appear.
import locale
import time { Date }
import ../rules/fleet { Fleet }
import ../rules/records { Money, Source }

// Whole amounts have no decimals.
pub fn money(fleet: Fleet, amount: Money) -> Text {
  locale.money(
    amount,
    fleet.policy.currency.code,
    decimals: if amount.units % 100 == 0 { 0 } else { 2 },
  )
}

pub fn short_date(day: Date) -> Text {
  "{locale.date(day, :short_weekday)}, {locale.date(day, :month_and_day)}"
}

pub fn model_name(fleet: Fleet, source: Source) -> Text {
  match source {
    :new(id) => fleet.models[id].name
    :used(id) => fleet.laptops[id].model
  }
}

// Such as "a new Forge 16" or "LT-104 (Lark 13)".
pub fn laptop_name(fleet: Fleet, source: Source) -> Text {
  match source {
    :new(id) => "a new {fleet.models[id].name}"
    :used(id) => "{fleet.laptops[id].tag} ({fleet.laptops[id].model})"
  }
}
