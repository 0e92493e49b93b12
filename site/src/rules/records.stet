// The things that a support group enters: roles, people, laptops and the models for sale.
import locale
import ./ids { LaptopId, ModelId, PersonId, RoleId }
import ./specs { Needs, Specs, Years }
import ./workshop { Name }

pub const max_budget: Money = 1_000_000_000

pub type Money = Decimal(2)
pub type Price = Money where 0 <= it <= 100_000, "Enter a price from 0 to 100,000."
pub type Budget = Money where 0 <= it <= max_budget, "Enter an amount from 0 to a billion."
pub type Year = Int where 1980 <= it <= 2999, "Enter a year, such as 2024."

pub table Currency | code: Str {
  usd              | "USD"
  eur              | "EUR"
  gbp              | "GBP"
  cad              | "CAD"
  aud              | "AUD"
  chf              | "CHF"
}

// Whole amounts have no decimals.
pub fn Currency.write(self, amount: Money) -> Text {
  locale.money(amount, @code, decimals: if amount.units % 100 == 0 { 0 } else { 2 })
}

pub data Role { name: Name, needs: Needs }
pub data Model { name: Name, specs: Specs, price: Price }

// A laptop with no holder is in stock. `is_wiped` marks one that was wiped before the rollout.
pub data Laptop {
  tag: Name,
  model: Name,
  specs: Specs,
  year: Year,
  is_faulty: Bool = false,
  holder: PersonId? = none,
  is_wiped: Bool = false,
}

// Where someone's next laptop comes from.
pub type Source = new(ModelId) | used(LaptopId)

// What the group has already decided about someone.
pub type Standing = open | excluded | promised_any | promised(Source)

pub fn Standing.is_promise(self) -> Bool { self is :promised_any | :promised(_) }

// The standings that pinning a chain can turn into a promise of a certain laptop.
pub table BeforePin | standing: Standing {
  open              | :open
  promised_any      | :promised_any
}

// `before_pin` is none unless their promise was made by pinning a chain, and hasn't changed since.
pub data Person {
  name: Name,
  role: RoleId,
  is_urgent: Bool = false,
  standing: Standing = :open,
  before_pin: BeforePin? = none,
}

// Whatever replaces a pinned promise is no longer Unpin's to take away.
pub fn Person.with_standing(self, standing: Standing) -> Person {
  Person { ..self, standing, before_pin: none }
}

// A laptop that's handed in at `retire_age` or older is retired, and not passed on.
pub data Policy { budget: Budget = 0, currency: Currency = :usd, retire_age: Years = 6 }
