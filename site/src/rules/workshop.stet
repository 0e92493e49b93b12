// The technicians, their hours, and how long each kind of job takes.
import time { Date, TimeOfDay }

pub const minutes_per_day = 24 * 60

pub type Name = Text where not it.is_blank(), "This can't be left blank."
pub type JobMinutes = Int where 1 <= it <= minutes_per_day, "Enter 1 to 1440 minutes."
pub type WaitMinutes = Int where 0 <= it <= minutes_per_day, "Enter 0 to 1440 minutes."

// The limit leaves room on the calendar for the days that follow.
pub type StartDate = Date where 1990 <= it.year <= 2999, "Choose a year from 1990 to 2999."

pub data Technician { name: Name, from: TimeOfDay, to: TimeOfDay }

pub data Timings {
  set_up: JobMinutes = 45,
  hand_over: JobMinutes = 30,
  // A wipe takes `wipe_start` of a technician's time, and then runs by itself for `wipe_run`.
  wipe_start: JobMinutes = 15,
  wipe_run: WaitMinutes = 180,
}

pub data Workshop {
  first_day: StartDate,
  days_off: List<Date> = [],
  technicians: List<Technician> = [],
  timings: Timings = Timings {},
}

pub fn minute_of(time_of_day: TimeOfDay) -> Int { time_of_day.hour * 60 + time_of_day.minute }

pub fn on_the_hour(hour: time.Hour) -> TimeOfDay { TimeOfDay { hour, minute: 0, second: 0, ms: 0 } }

// A timetable counts minutes from the midnight that begins its first day, and has only working
// days. This is what the clock says at one of those minutes.
pub fn clock_at(minute: Int) -> TimeOfDay {
  claim result.hour * 60 + result.minute == minute.floor_mod(24 * 60)

  TimeOfDay.from_ms_since_midnight(minute.floor_mod(minutes_per_day) * 60_000)
}

pub fn Technician.shift_minutes(self) -> Int { minute_of(@to) - minute_of(@from) }

pub fn Workshop.is_open_on(self, day: Date) -> Bool {
  day.weekday() <= 5 and not @days_off.has(day)
}

// The dates of a timetable's first `count` days.
pub fn Workshop.working_days(self, count: Size) -> List<Date> {
  claim result.size == count
  claim every date in result {
    date.day_number() >= @first_day.day_number() and date.weekday() <= 5 and not @days_off.has(date)
  }

  // No wait is shorter on the calendar than in the timetable, so a wipe still gets its whole time.
  claim every later in 0..count {
    every earlier in 0..later {
      result[later].day_number() - result[earlier].day_number() >= later - earlier
    }
  }

  var days = List<Date>(), day: Date = @first_day
  while days.size < count {
    if @is_open_on(day) { days.push(day) }
    day = day.plus_days(1) else panic("a rollout ends before the year 9999")
  }

  days
}
