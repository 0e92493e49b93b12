// The technicians, their hours, and how long each kind of job takes.
import time { Date, TimeOfDay }

pub const minutes_per_day = 24 * 60

pub type Name = Text where not it.is_blank(), "This can't be left blank."
pub type JobMinutes = Int where 1 <= it <= minutes_per_day, "Enter 1 to 1440 minutes."
pub type WaitMinutes = Int where 0 <= it <= minutes_per_day, "Enter 0 to 1440 minutes."

// The limit leaves room on the calendar for the days that follow.
pub type StartDate = Date where 1990 <= it.year <= 2999, "Choose a year from 1990 to 2999."

pub data Technician { name: Name, from: TimeOfDay, to: TimeOfDay }

pub data Timings {
  set_up: JobMinutes = 45,
  hand_over: JobMinutes = 30,
  // A wipe takes `wipe_start` of a technician's time, and then runs by itself for `wipe_run`.
  wipe_start: JobMinutes = 15,
  wipe_run: WaitMinutes = 180,
}

pub data Workshop {
  first_day: StartDate,
  days_off: List<Date> = [],
  technicians: List<Technician> = [],
  timings: Timings = Timings {},
}

pub fn minute_of(time_of_day: TimeOfDay) -> Int { time_of_day.hour * 60 + time_of_day.minute }

pub fn on_the_hour(hour: time.Hour) -> TimeOfDay { TimeOfDay { hour, minute: 0, second: 0, ms: 0 } }

// A timetable counts minutes from the midnight that begins its first day. This is what the clock
// says at one of those minutes.
pub fn clock_at(minute: Int) -> TimeOfDay {
  claim result.hour * 60 + result.minute == minute.floor_mod(24 * 60)

  TimeOfDay.from_ms_since_midnight(minute.floor_mod(minutes_per_day) * 60_000)
}

pub fn Technician.shift_minutes(self) -> Int { minute_of(@to) - minute_of(@from) }

// Days are counted from the first day, which is day 0.
pub fn day_of(minute: Int) -> Int { minute.floor_div(minutes_per_day) }

pub fn Workshop.date_of(self, day: Int) -> Date {
  claim result.day_number() == @first_day.day_number() + day

  @first_day.plus_days(day) else panic("a rollout ends before the year 9999")
}

pub fn Workshop.is_open_on(self, day: Int) -> Bool {
  @first_day.plus_days(day) is some(date) and date.weekday() <= 5 and not @days_off.has(date)
}

pub fn Workshop.first_open_from(self, day: Int) -> Int {
  claim result >= day and @is_open_on(result)

  var open = day
  while not @is_open_on(open) { open += 1 }

  open
}

// When a wipe that's left running at this minute is over. A weekend or a day off doesn't count.
pub fn Workshop.end_of_wipe(self, left_at: Int) -> Int {
  claim result >= left_at + @timings.wipe_run

  end = left_at + @timings.wipe_run
  end + (@first_open_from(day_of(end)) - day_of(end)) * minutes_per_day
}
