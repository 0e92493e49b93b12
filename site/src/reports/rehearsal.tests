// Carries out the downloaded purchase list and work sheets, as a support group would, and expects
// the README's rules at each step. It reads only those files and what was entered, and uses none of
// the rules' code, so that it can't share their mistakes. A job that's done is carried out too, but
// isn't held to the needs, hours and job times of today.
import csv
import test_tabs
import time { Date }
import ../example { example_fleet }
import ../pages { downloaded_jobs, headline, open_with }
import ../planner/planner { make_plan }
import ../planner/random_fleets { each_fleet }
import ../rules/fixtures { monday, one_model_office, person_named }
import ../rules/fleet { Fleet }
import ../rules/ids { LaptopId, PersonId }
import ../rules/plan { Fate, Plan }
import ../rules/records { Laptop, Money, Person, Source }
import ../rules/specs { Specs }
import ./purchases
import ./sheets { workdays_of }

// `start` and `end` are minutes on the real calendar.
data Line {
  date: Date,
  technician: Text,
  start: Int,
  end: Int,
  job: Text,
  note: Text,
  is_done: Bool,
}

type Place = held(PersonId) | shelved | collected | wiped(done: Int, next: Fate)

data Office {
  entered: Fleet,
  places: Map<LaptopId, Place>,
  boxed: Map<PersonId, Source> = Map(),
  set_up: Map<(PersonId, Source), Line> = Map(),
  served_at: Map<PersonId, Int> = Map(),
  already_served: Set<PersonId> = Set(),
  busy_until: Map<Text, Int> = Map(),
}

test "the example's sheets can be carried out" { rehearse(example_fleet(monday)) }

test "the sheets for sixty people can be carried out" (seed: u32) {
  set_time_limit(120s)
  rehearse(each_fleet(seed, 60))
}

test "the sheets for a few people can be carried out" (seed: u32, people: u8) {
  rehearse(each_fleet(seed, people % 13))
}

test "a laptop from next year is of age 0, and so is retired if that's the retirement age"
    with test_tabs {
  var team = one_model_office()
  team.policy.retire_age = 0
  for id, laptop in copy team.laptops { team.save_laptop(id, Laptop { ..laptop, year: 2028 }) }

  eve = person_named(team, "Eve")
  team.save_person(eve, Person { ..team.people[eve], is_urgent: true })
  tab = open_with(team)
  expect headline(tab) == "1 new laptop helps 1 of 3 people"
  jobs = downloaded_jobs(tab)
  expect jobs.size == 3
    and jobs[2].ends_with(",Wipe E1 (Old 16),It runs until 13:30. Then retire it.,no")
  rehearse(team)
}

fn rehearse(entered: Fleet) { carry_out(make_plan(entered)) }

pub fn carry_out(made: Plan) {
  entered = made.fleet
  var office = Office { entered, places: Map() }
  for id, laptop in entered.laptops {
    office.places[id] = if laptop.holder is some(holder) { :held(holder) } else { :shelved }
  }

  paid = office.unpack(purchases.receipts_of(made))
  office.buy(rows_of(purchases.to_csv(made)), paid)
  for line in rows_of(sheets.to_csv(workdays_of(made)))
      .map(row => line_of(row))
      .sorted_by(it => it.start) {
    office.work(line)
  }

  // Nothing is left half done, and each laptop is where the page says that it ends up.
  expect office.boxed.is_empty() and office.set_up.all((_, line) => line.is_done)
  expect office.served_at.keys().sorted() == made.moves.keys().sorted()
  for id, place in office.places {
    found: Fate? = match place {
      :held(person) => :owned(person)
      :shelved | :wiped(_, :in_stock) => :in_stock
      :wiped(_, :retired) => :retired
      :collected | :wiped(_, :owned(_)) => none
    }

    expect found == made.fate(id)
    if entered.laptops[id].holder is some(holder) and made.moves.get(holder) is some(source) {
      if not office.already_served.has(holder) { office.expect_a_fair_move(holder, source, id) }
    }
  }
}

fn rows_of(text: Str) -> List<List<Text>> {
  var reader = csv.reader(text, ','), rows = List<List<Text>>()
  expect reader.next()
  while reader.next() { rows.push(reader.row.map(cell => "{cell}")) }

  rows
}

fn line_of(row: [Text]) -> Line {
  date = Date.parse(row[0]) else panic("not a date")
  Line {
    date,
    technician: row[1],
    start: at(date, row[2]),
    end: at(date, row[3]),
    job: row[4],
    note: row[5],
    is_done: row[6] == "yes",
  }
}

fn at(date: Date, clock: Str) -> Int {
  [hour, minute] = [clock[..2], clock[3..5]].map(it => it.to_int() else panic("not a time"))
    else panic("not a time")
  (date.day_number() * 24 + hour) * 60 + minute
}

fn Office.person(self, name: Str) -> PersonId {
  @entered.people.keys().first_where(id => @entered.people[id].name == name)
    else panic("nobody has that name")
}

fn Office.label(self, source: Source) -> Text {
  match source {
    :new(id) => "a new {@entered.models[id].name}"
    :used(id) => "{@entered.laptops[id].tag} ({@entered.laptops[id].model})"
  }
}

fn Office.laptop_in(self, job: Str) -> Source {
  sources = @entered.models.map((id, _) => Source.new(id))
    + @entered.laptops.map((id, _) => Source.used(id))
  sources.first_where(source => job.ends_with(" {@label(source)}"))
    else panic("the job names no laptop")
}

// A laptop from a later year than the first day's is as new as one from that year.
fn Office.age(self, id: LaptopId) -> Int {
  max(0, @entered.workshop.first_day.year - @entered.laptops[id].year)
}

fn Office.is_worn_out(self, id: LaptopId) -> Bool {
  @entered.laptops[id].is_faulty or @age(id) >= @entered.policy.retire_age
}

// Returns what was paid for the laptops that are already bought.
fn Office.unpack(edit self, receipts: [purchases.Order]) -> Money {
  for line in receipts {
    id = @entered.models.keys().first_where(it => @entered.models[it].name == line.model)
      else panic("that isn't for sale")
    var count = 0
    for name in line.recipients.split_text(", ") {
      if name.strip_suffix(" spare")?.to_int() is some(spares) {
        count += spares
      } else {
        expect @boxed.put(@person(name), :new(id)) is none
        count += 1
      }
    }

    expect count == line.quantity and line.total == line.price * count
  }

  receipts.sum(line => line.total)
}

fn Office.buy(edit self, rows: [List<Text>], paid: Money) {
  var spent = paid
  for row in rows {
    id = @entered.models.keys().first_where(it => @entered.models[it].name == row[0])
      else panic("that isn't for sale")
    (price, names) = (@entered.models[id].price, row[5].split_text(", ").list())
    expect row[2..5] == ["{names.size}", "{price}", "{price * names.size}"]
    for name in names {
      person = @person(name)
      expect not @boxed.has(person)
      @boxed[person] = :new(id)
      spent += price
    }
  }

  expect spent <= @entered.policy.budget
}

fn Office.work(edit self, line: Line) {
  timings = @entered.workshop.timings
  source = @laptop_in(line.job)
  if line.job.starts_with("Set up ") {
    @occupy(line, timings.set_up)
    person = @person(line.note["It's for ".size..line.note.size - 1])
    expect line.is_done or @boxed.get(person) == source

    // The handover waits for the one that's still to do. If all are done, the sheets don't say
    // which counts, so one has to be over.
    if @set_up.get((person, source)) is some(earlier) {
      expect line.is_done or earlier.is_done
      if line.is_done and (not earlier.is_done or earlier.end <= line.end) { return }
    }

    @set_up[(person, source)] = line
  } else if line.job.starts_with("Wipe ") and source is :used(id) {
    @occupy(line, timings.wipe_start)
    @wipe(line, id)
  } else {
    @occupy(line, timings.hand_over)
    name = line.job.strip_prefix("Give ")?.strip_suffix(" {@label(source)}")
      else panic("an unknown kind of job")
    @hand_over(line, @person(name), source)
  }
}

// The job has its full time, on a working day, with a technician who is there and free.
fn Office.occupy(edit self, line: Line, minutes: Int) {
  expect (@busy_until.get(line.technician) else 0) <= line.start
  @busy_until[line.technician] = line.end
  if line.is_done { return }

  shop = @entered.workshop
  technician =
    shop.technicians.first_where(it => it.name == line.technician) else panic("no such technician")
  expect line.end - line.start == minutes
  expect line.date >= shop.first_day
    and line.date.weekday() <= 5
    and not shop.days_off.has(line.date)
  expect at(line.date, "{technician.from}") <= line.start
    and line.end <= at(line.date, "{technician.to}")
}

fn Office.wipe(edit self, line: Line, id: LaptopId) {
  expect @places[id] is :shelved | :collected
  expect line.is_done or not @entered.laptops[id].is_wiped
  if @entered.laptops[id].holder is some(holder) {
    expect @served_at[holder] <= line.start and (@already_served.has(holder) or not line.is_done)
  }

  (until, some(then)) = line.note["It runs until ".size..line.note.size - 1].cut_text(". Then ")
    else panic("the note doesn't say what comes next")
  done = at(line.date, until) + (if until.ends_with(" the next day") { 24 * 60 } else { 0 })
  expect line.is_done or done == line.end + @entered.workshop.timings.wipe_run
  next: Fate = match then {
    "retire it" => :retired
    "put it in stock" => :in_stock
    else => :owned(@person(then["it goes to ".size..]))
  }

  // A worn-out laptop may have been handed out before it was known to be, which its handover
  // checks.
  if next is not :owned(_) {
    expect (next == :retired) == (@is_worn_out(id) and @places[id] == :collected)
  }

  expect @places[id] == :collected or next is :owned(_) or line.is_done
  @places[id] = :wiped(done, next)
}

fn Office.hand_over(edit self, line: Line, person: PersonId, source: Source) {
  expect not @served_at.has(person)
  if line.is_done {
    @already_served.add(person)
  } else {
    expect @is_enough_for(person, source) and (source is not :used(id) or not @is_worn_out(id))
  }

  @expect_to_be_allowed(person, source)
  if @places.keys().first_where(id => @places[id] == :held(person)) is some(own) {
    expect line.note == "Then collect {@label(:used(own))}."
    @places[own] = :collected
  } else {
    expect line.note == "There's nothing to collect."
  }

  if source is :used(id) {
    if @places[id] == :shelved {
      expect @entered.laptops[id].is_wiped
    } else {
      expect @places[id] is :wiped(done, next) and done <= line.start and next == :owned(person)
    }

    @places[id] = :held(person)
  } else {
    expect @boxed.swap_remove(person) == source
    expect @set_up.swap_remove((person, source)) is some(set_up)
      and set_up.end <= line.start
      and (set_up.is_done or not line.is_done)
  }

  @served_at[person] = line.end
}

fn Office.specs_and_age(self, source: Source) -> (Specs, Int) {
  match source {
    :new(id) => (@entered.models[id].specs, 0)
    :used(id) => (@entered.laptops[id].specs, @age(id))
  }
}

fn Office.is_enough_for(self, person: PersonId, source: Source) -> Bool {
  needs = @entered.roles[@entered.people[person].role].needs
  (has, age) = @specs_and_age(source)
  (needs.system is none or needs.system == has.system)
    and Int(has.processor) >= Int(needs.processor)
    and has.memory >= needs.memory
    and has.storage >= needs.storage
    and has.has_graphics >= needs.has_graphics
    and has.is_light >= needs.is_light
    and age <= (needs.max_age else age)
}

// Someone whose laptop was fine loses nothing but lightness, unless they were promised that very
// laptop. If they were promised nothing, they're disturbed only because someone else gets theirs.
fn Office.expect_a_fair_move(self, person: PersonId, source: Source, own: LaptopId) {
  standing = @entered.people[person].standing
  if @entered.laptops[own].is_faulty or not @is_enough_for(person, :used(own)) { return }
  if standing is :promised(_) { return }

  ((had, old_age), (has, age)) = (@specs_and_age(:used(own)), @specs_and_age(source))
  expect has.system == had.system and Int(has.processor) >= Int(had.processor) and age <= old_age
  expect has.memory >= had.memory and has.storage >= had.storage
  expect has.has_graphics >= had.has_graphics
  expect standing == :promised_any or @places[own] is :held(_)
}

fn Office.expect_to_be_allowed(self, person: PersonId, source: Source) {
  standing = @entered.people[person].standing
  expect standing is :open | :promised_any or standing == :promised(source)
  expect source is :new(_)
    or @entered.people.all((id, other) => id == person or other.standing != :promised(source))
}
