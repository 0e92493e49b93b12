// Why a change is refused, and how that's put to whoever asked for it.
import ./records { Currency, Money }

pub type Refusal =
  // An edit would break one of the fleet's own rules.
  | name_taken(Text)
  | role_in_use
  | already_promised(to: Text)
  | wiped_but_held(tag: Text, by: Text)
  | missing
  // An edit would go against what has been done or paid.
  | below_spent(Money, Currency)
  | model_bought
  | first_day_fixed
  | in_done_job(name: Text)
  | laptop_fixed(person: Text)
  | holder_fixed(tag: Text)
  | already_served(person: Text)
  | already_given(tag: Text, to: Text)
  | given_as_wiped(tag: Text, to: Text)
  // A step doesn't fit the plan.
  | outdated
  | out_of_turn
  | before_first_day

pub fn Refusal.message(self) -> Text {
  match self {
    :name_taken(name) => "“{name}” is already in the list. Add something to tell the two apart."
    :role_in_use => "Some people still have this role. Give them another first."
    :already_promised(name) => "That laptop is already promised to {name}."
    :wiped_but_held(tag, person) =>
      "{person} has {tag}, and only a laptop in stock can be marked as already wiped."
    :missing => "Something that this refers to has been removed."
    :below_spent(spent, currency) =>
      "The budget can't be less than the {currency.write(spent)} that's already spent."
    :model_bought => "Laptops of this model have been bought, so it can't be removed."
    :first_day_fixed => "The first day can't change while a job is ticked. On Work sheets, choose a day to plan the rest from."
    :in_done_job(name) => "A job that's done names {name}, so {name} can't be removed."
    :laptop_fixed(person) =>
      "A job that's done names {person}, so the laptop that they held at the start can't change."
    :holder_fixed(tag) => "A job that's done names {tag}, so who held it at the start can't change."
    :already_served(person) =>
      "{person}'s handover is done, so they can't be excluded or promised another laptop."
    :already_given(tag, person) =>
      "{tag} has been handed to {person}, so it can't be promised to anyone else."
    :given_as_wiped(tag, person) =>
      "{tag} has been handed to {person} with no wipe, so it has to stay marked as already wiped."
    :outdated => "The plan was being updated, so nothing was changed. Try again with the new plan."
    :out_of_turn => "A job is ticked after what it waits for, and unticked before it."
    :before_first_day => "The rest can't be planned from before the first day."
  }
}
