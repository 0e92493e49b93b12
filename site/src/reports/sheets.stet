// A plan's timetable as work sheets, with one for each technician on each day that they have work.
import time { Date }
import ../rules/ids { LaptopId, PersonId }
import ../rules/plan { Plan }
import ../rules/timetable { Job, Slot }
import ../rules/workshop { clock_at, minutes_per_day }
import ./outcomes
import ./spreadsheet
import ./words

pub table Kind | label: Str {
  set_up       | "Set up"
  wipe         | "Wipe"
  hand_over    | "Hand over"
}

// `start` and `end` are minutes since that day's midnight. `subject` is a name or a tag.
pub data Entry { start: Int, end: Int, kind: Kind, subject: Text, title: Text, note: Text }
pub data Sheet { position: Size, technician: Text, entries: List<Entry> }
pub data Workday { number: Int, date: Date, sheets: List<Sheet> }

pub fn workdays_of(plan: Plan) -> List<Workday> {
  // No job is left off the sheets.
  claim every _, slot in plan.timetable.slots {
    0 <= slot.day() < result.size and is_listed(slot, result[slot.day()].sheets)
  }

  dates = outcomes.dates_of(plan)
  List.filled_by(dates.size, day => Workday {
    number: day + 1,
    date: dates[day],
    sheets: sheets_for(plan, day),
  })
}

// The slot's technician has a sheet, with an entry at just that time.
spec fn is_listed(slot: Slot, sheets: [Sheet]) -> Bool {
  any sheet in sheets {
    sheet.position == slot.technician and has_entry_at(slot, sheet.entries)
  }
}

spec fn has_entry_at(slot: Slot, entries: [Entry]) -> Bool {
  any entry in entries { is_at(slot, entry) }
}

spec fn is_at(slot: Slot, entry: Entry) -> Bool {
  midnight = slot.day() * 24 * 60
  midnight + entry.start == slot.start and midnight + entry.end == slot.end
}

fn sheets_for(plan: Plan, day: Int) -> List<Sheet> {
  claim every _, slot in plan.timetable.slots {
    if slot.day() == day { is_listed(slot, result) }
  }

  var sheets = List<Sheet>()
  for position, technician in plan.fleet.workshop.technicians {
    invariant every _, slot in plan.timetable.slots {
      if slot.day() == day and slot.technician < position { is_listed(slot, sheets) }
    }

    entries = entries_for(plan, day, position)
    if not entries.is_empty() {
      sheets.push(Sheet { position, technician: technician.name, entries })
    }
  }

  sheets
}

fn entries_for(plan: Plan, day: Int, technician: Size) -> List<Entry> {
  claim every _, slot in plan.timetable.slots {
    if slot.day() == day and slot.technician == technician { has_entry_at(slot, result) }
  }

  theirs =
    plan.timetable.slots.filter((_, slot) => slot.day() == day and slot.technician == technician)
  theirs.map((job, slot) => entry_for(plan, job, slot)).sorted_by(entry => entry.start)
}

fn entry_for(plan: Plan, job: Job, slot: Slot) -> Entry {
  claim is_at(slot, result)

  (kind, (title, note)) = match job {
    :set_up(person) => (Kind.set_up, describe_set_up(plan, person))
    :wipe(laptop) => (Kind.wipe, describe_wipe(plan, laptop, slot))
    :hand_over(person) => (Kind.hand_over, describe_handover(plan, person))
  }

  subject = match job {
    :set_up(person) | :hand_over(person) => plan.fleet.people[person].name
    :wipe(laptop) => plan.fleet.laptops[laptop].tag
  }

  midnight = slot.day() * minutes_per_day
  Entry { start: slot.start - midnight, end: slot.end - midnight, kind, subject, title, note }
}

fn describe_set_up(plan: Plan, person: PersonId) -> (Text, Text) {
  laptop = words.laptop_name(plan.fleet, plan.moves[person])
  ("Set up {laptop}", "It's for {plan.fleet.people[person].name}.")
}

fn describe_wipe(plan: Plan, laptop: LaptopId, slot: Slot) -> (Text, Text) {
  done = slot.end + plan.fleet.workshop.timings.wipe_run
  overnight = if done >= (slot.day() + 1) * minutes_per_day { " the next day" } else { "" }
  afterward: Text = match plan.fate(laptop) {
    :owned(person) => "it goes to {plan.fleet.people[person].name}"
    :in_stock => "put it in stock"
    :retired => "retire it"
  }

  title = "Wipe {words.laptop_name(plan.fleet, :used(laptop))}"
  (title, "It runs until {clock(done)}{overnight}. Then {afterward}.")
}

fn describe_handover(plan: Plan, person: PersonId) -> (Text, Text) {
  title =
    "Give {plan.fleet.people[person].name} {words.laptop_name(plan.fleet, plan.moves[person])}"
  own = plan.fleet.laptop_of(person) else return (title, "There's nothing to collect.")
  (title, "Then collect {words.laptop_name(plan.fleet, :used(own))}.")
}

pub fn clock(minute: Int) -> Text {
  "{clock_at(minute).hour.zero_pad(2)}:{clock_at(minute).minute.zero_pad(2)}"
}

pub fn to_csv(days: [Workday]) -> Text {
  var rows = List<List<Text>>()
  for day in days {
    for sheet in day.sheets {
      for entry in sheet.entries {
        (start, end) = (clock(entry.start), clock(entry.end))
        rows.push(["{day.date}", sheet.technician, start, end, entry.title, entry.note])
      }
    }
  }

  spreadsheet.write(["Date", "Technician", "Start", "End", "Job", "Note"], rows)
}
