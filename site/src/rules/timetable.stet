// Which technician does each job, and when. Times are minutes, as `workshop.clock_at` describes.
import ./ids { LaptopId, ModelId, PersonId }
import ./workshop {
  JobMinutes, Name, Technician, Timings, Workshop, day_of, minute_of, minutes_per_day,
}

// Someone may need several set-ups of one model, which are numbered from 1.
pub type Job = set_up(PersonId, ModelId, number: Int) | wipe(LaptopId) | hand_over(PersonId)

// Whom or what a job names.
pub type Subject = person(PersonId) | laptop(LaptopId)

pub fn Job.subject(self) -> Subject {
  match self {
    :set_up(person, _, _) | :hand_over(person) => :person(person)
    :wipe(laptop) => :laptop(laptop)
  }
}

pub fn Job.is_set_up_for(self, person: PersonId) -> Bool {
  self is :set_up(theirs, _, _) and theirs == person
}

pub fn Job.is_set_up_of(self, model: ModelId) -> Bool {
  self is :set_up(_, its, _) and its == model
}

pub fn Job.minutes(self, timings: Timings) -> JobMinutes {
  match self {
    :set_up(_, _, _) => timings.set_up
    :wipe(_) => timings.wipe_start
    :hand_over(_) => timings.hand_over
  }
}

// `technician` is a position in the workshop's list.
pub data Slot { technician: Size, start: Int, end: Int }

pub fn Slot.day(self) -> Int { day_of(@start) }

// The limit is some 1,900 years, which keeps a saved time on the calendar.
pub type Minute = Int where 0 <= it <= 1_000_000_000

// A job as it's written on a sheet. `over_at` is its end, or for a wipe, when that has run.
pub data Booking { technician: Name, start: Minute, end: Minute, over_at: Minute }

pub fn Booking.day(self) -> Int { day_of(@start) }

pub fn Booking.clashes_with(self, other: Booking) -> Bool {
  @start < other.end and other.start < @end and @technician == other.technician
}

fn Slot.clashes_with(self, other: Slot) -> Bool {
  @technician == other.technician and @start < other.end and other.start < @end
}

spec fn is_within_hours(start: Int, end: Int, technician: Technician) -> Bool {
  midnight = start.floor_div(minutes_per_day) * minutes_per_day
  midnight + minute_of(technician.from) <= start and end <= midnight + minute_of(technician.to)
}

spec fn is_workable(workshop: Workshop, technician: Technician, start: Int, minutes: Int) -> Bool {
  is_within_hours(start, start + minutes, technician) and workshop.is_open_on(day_of(start))
}

// The jobs that are still to do. None is booked before `from`, or in a slot that's `taken`.
pub type Timetable {
  pub readonly workshop: Workshop,
  pub readonly slots: Map<Job, Slot>,
  from: Int,
  // The taken slots and the booked ones, in order of time, so that a gap is found in one pass.
  busy: List<Slot>,
}
  // No technician has two jobs at once.
  claim every job, slot in @slots {
    every other_job, other in @slots { job == other_job or not slot.clashes_with(other) }
  }
  // Every job gets its full time, within one technician's hours on one day.
  claim every job, slot in @slots {
    slot.end - slot.start == job.minutes(@workshop.timings)
      and slot.technician < @workshop.technicians.size
      and is_within_hours(slot.start, slot.end, @workshop.technicians[slot.technician])
  }
  // No job is before the first day, or on a weekend or a day off.
  claim every _, slot in @slots { slot.start >= 0 and @workshop.is_open_on(slot.day()) }

// No technician's day has room for a job of this length.
pub data NoTime { minutes: Int }

pub fn Timetable.new(workshop: Workshop, from: Int = 0, taken: List<Slot> = []) -> Timetable {
  Timetable { workshop, slots: Map(), from, busy: taken.sorted_by(slot => slot.start) }
}

// Gives the job to whichever technician can start it soonest, at `ready` or later. Nobody works
// before the first day.
pub fn Timetable.book(edit self, job: Job, ready: Int) -> Slot {
  claim if succeeds { result.start >= ready and @slots.get(job) == result }
  claim fails
    == @workshop.technicians.all(it => it.shift_minutes() < job.minutes(@workshop.timings))

  minutes = job.minutes(@workshop.timings)
  var soonest: Slot? = none
  for index, technician in @workshop.technicians {
    if technician.shift_minutes() < minutes { continue }
    slot = @first_gap(index, ready, minutes)
    if soonest is some(found) and found.start <= slot.start { continue }
    soonest = slot
  }

  booked = soonest else fail NoTime { minutes }
  @slots[job] = booked
  insert_in_order(edit @busy, booked)
  booked
}

// Books the job with this technician at just this time, unless that doesn't fit their day.
pub fn Timetable.book_at(edit self, job: Job, technician: Size, start: Int) -> ignorable Bool {
  require technician < @workshop.technicians.size

  minutes = job.minutes(@workshop.timings)
  who = @workshop.technicians[technician]
  slot = Slot { technician, start, end: start + minutes }
  if start < max(@from, 0) or who.shift_minutes() < minutes { return false }
  if next_start(@workshop, who, start, minutes) != start { return false }
  if @busy.any(it => it.clashes_with(slot)) or @end_of_clash(slot) is not none { return false }
  @slots[job] = slot
  insert_in_order(edit @busy, slot)
  true
}

fn insert_in_order(edit slots: List<Slot>, slot: Slot) {
  slots.insert(slots.partition_point(it => it.start < slot.start), slot)
}

pub fn Timetable.cancel(edit self, job: Job) {
  slot = @slots.swap_remove(job) else return
  @busy.remove(@busy.find(slot) else panic("a booked slot is busy"))
}

fn Timetable.first_gap(self, technician: Size, ready: Int, minutes: JobMinutes) -> Slot {
  require technician < @workshop.technicians.size
  require @workshop.technicians[technician].shift_minutes() >= minutes
  claim result.technician == technician and result.end == result.start + minutes
  claim is_workable(@workshop, @workshop.technicians[technician], result.start, minutes)
  claim result.start >= max(ready, 0)
  claim every _, slot in @slots { not slot.clashes_with(result) }

  who = @workshop.technicians[technician]
  var start = next_start(@workshop, who, max(max(ready, @from), 0), minutes)
  for slot in @busy {
    if slot.start >= start + minutes { break }
    if slot.technician == technician and slot.end > start {
      start = next_start(@workshop, who, slot.end, minutes)
    }
  }

  // That pass is the quick way there. This one is what the claims rest on.
  loop {
    slot = Slot { technician, start, end: start + minutes }
    start = next_start(@workshop, who, @end_of_clash(slot) else return slot, minutes)
  }
}

fn Timetable.end_of_clash(self, wanted: Slot) -> Int? {
  for _, slot in @slots {
    if slot.clashes_with(wanted) { return slot.end }
  }

  none
}

// The first minute from `earliest` on at which a job would begin and end within someone's hours.
fn next_start(
  workshop: Workshop,
  technician: Technician,
  earliest: Int,
  minutes: JobMinutes,
) -> Int {
  require technician.shift_minutes() >= minutes
  claim result >= earliest and is_workable(workshop, technician, result, minutes)

  today = day_of(earliest)
  is_too_late = earliest + minutes > today * minutes_per_day + minute_of(technician.to)
  day = workshop.first_open_from(if is_too_late { today + 1 } else { today })
  max(earliest, day * minutes_per_day + minute_of(technician.from))
}

pub fn Timetable.booking(self, job: Job) -> Booking {
  require @slots.has(job)

  slot = @slots[job]
  Booking {
    technician: @workshop.technicians[slot.technician].name,
    start: slot.start,
    end: slot.end,
    over_at: if job is :wipe(_) { @workshop.end_of_wipe(slot.end) } else { slot.end },
  }
}
