// A plan's timetable as work sheets, with one for each technician on each day that they have work.
import time { Date }
import ../rules/ids { LaptopId, ModelId, PersonId }
import ../rules/plan { Plan }
import ../rules/timetable { Booking, Job }
import ../rules/workshop { clock_at, day_of, minutes_per_day }
import ./outcomes
import ./spreadsheet
import ./words

pub table Kind | label: Str {
  set_up       | "Set up"
  wipe         | "Wipe"
  hand_over    | "Hand over"
}

// `start` and `end` are minutes since that day's midnight. `subject` is a name or a tag.
pub data Entry {
  job: Job,
  is_done: Bool,
  start: Int,
  end: Int,
  kind: Kind,
  subject: Text,
  title: Text,
  note: Text,
}

pub data Sheet { technician: Text, entries: List<Entry> }
pub data Workday { number: Int, date: Date, sheets: List<Sheet> }

pub fn workdays_of(plan: Plan) -> List<Workday> {
  // No job is left off the sheets, or put under another date.
  claim every _, booking in plan.jobs {
    any day in result {
      day.date.day_number() == plan.fleet.workshop.first_day.day_number() + booking.day()
        and is_listed(booking, day.sheets)
    }
  }

  days = outcomes.days_of(plan)
  List.filled_by(days.size, index => Workday {
    number: index + 1,
    date: plan.fleet.workshop.date_of(days[index]),
    sheets: sheets_for(plan, days[index]),
  })
}

// The job's technician has a sheet, with an entry at just that time.
spec fn is_listed(booking: Booking, sheets: [Sheet]) -> Bool {
  any sheet in sheets {
    sheet.technician == booking.technician and has_entry_at(booking, sheet.entries)
  }
}

spec fn has_entry_at(booking: Booking, entries: [Entry]) -> Bool {
  any entry in entries { is_at(booking, entry) }
}

spec fn is_at(booking: Booking, entry: Entry) -> Bool {
  midnight = booking.day() * 24 * 60
  midnight + entry.start == booking.start and midnight + entry.end == booking.end
}

fn sheets_for(plan: Plan, day: Int) -> List<Sheet> {
  claim every _, booking in plan.jobs {
    if booking.day() == day { is_listed(booking, result) }
  }

  technicians_on(plan, day)
    .map(technician => Sheet { technician, entries: entries_for(plan, day, technician) })
}

// Those who have a job that day, in the order in which they were entered.
fn technicians_on(plan: Plan, day: Int) -> List<Text> {
  claim every _, booking in plan.jobs {
    if booking.day() == day { result.has(booking.technician) }
  }

  var names = List<Text>()
  for _, booking in plan.jobs {
    if booking.day() == day and not names.has(booking.technician) { names.push(booking.technician) }
  }

  team = plan.fleet.workshop.technicians
  names.sorted_by(name => team.find_where(it => it.name == name) else team.size)
}

fn entries_for(plan: Plan, day: Int, technician: Str) -> List<Entry> {
  claim every _, booking in plan.jobs {
    if booking.day() == day and booking.technician == technician { has_entry_at(booking, result) }
  }

  theirs = plan.jobs.filter((_, it) => it.day() == day and it.technician == technician)
  theirs.map((job, booking) => entry_for(plan, job, booking)).sorted_by(entry => entry.start)
}

fn entry_for(plan: Plan, job: Job, booking: Booking) -> Entry {
  claim is_at(booking, result)

  (kind, (title, note)) = match job {
    :set_up(person, model, _) => (Kind.set_up, describe_set_up(plan, person, model))
    :wipe(laptop) => (Kind.wipe, describe_wipe(plan, laptop, booking))
    :hand_over(person) => (Kind.hand_over, describe_handover(plan, person))
  }

  subject = match job.subject() {
    :person(id) => plan.fleet.people[id].name
    :laptop(id) => plan.fleet.laptops[id].tag
  }

  midnight = booking.day() * minutes_per_day
  Entry {
    job,
    is_done: plan.progress.done.has(job),
    start: booking.start - midnight,
    end: booking.end - midnight,
    kind,
    subject,
    title,
    note,
  }
}

fn describe_set_up(plan: Plan, person: PersonId, model: ModelId) -> (Text, Text) {
  laptop = words.laptop_name(plan.fleet, :new(model))
  ("Set up {laptop}", "It's for {plan.fleet.people[person].name}.")
}

fn describe_wipe(plan: Plan, laptop: LaptopId, booking: Booking) -> (Text, Text) {
  overnight = if day_of(booking.over_at) > booking.day() { " the next day" } else { "" }
  afterward: Text = match plan.fate(laptop) {
    :owned(person) => "it goes to {plan.fleet.people[person].name}"
    :in_stock => "put it in stock"
    :retired => "retire it"
  }

  title = "Wipe {words.laptop_name(plan.fleet, :used(laptop))}"
  (title, "It runs until {clock(booking.over_at)}{overnight}. Then {afterward}.")
}

fn describe_handover(plan: Plan, person: PersonId) -> (Text, Text) {
  title =
    "Give {plan.fleet.people[person].name} {words.laptop_name(plan.fleet, plan.moves[person])}"
  own = plan.fleet.laptop_of(person) else return (title, "There's nothing to collect.")
  (title, "Then collect {words.laptop_name(plan.fleet, :used(own))}.")
}

pub fn clock(minute: Int) -> Text {
  "{clock_at(minute).hour.zero_pad(2)}:{clock_at(minute).minute.zero_pad(2)}"
}

pub fn to_csv(days: [Workday]) -> Text {
  var rows = List<List<Text>>()
  for day in days {
    for sheet in day.sheets {
      for entry in sheet.entries {
        (start, end) = (clock(entry.start), clock(entry.end))
        rows.push([
          "{day.date}",
          sheet.technician,
          start,
          end,
          entry.title,
          entry.note,
          spreadsheet.yes_or_no(entry.is_done),
        ])
      }
    }
  }

  spreadsheet.write(["Date", "Technician", "Start", "End", "Job", "Note", "Done"], rows)
}
