import time { Date }
import ./workshop { clock_at, on_the_hour }

const friday = Date { year: 2027, month: 1, day: 8 }

fn with_hours(hours: [(time.Hour, time.Hour)]) -> Timetable {
  technicians = hours.map(((from, to)) => Technician {
    name: "Sam",
    from: on_the_hour(from),
    to: on_the_hour(to),
  })

  Timetable(Workshop { first_day: friday, technicians })
}

fn Slot.describe(self) -> Text {
  "day {@day()}, {clock_at(@start).hour}:{clock_at(@start).minute.zero_pad(2)}, technician {@technician}"
}

fn days_in(timetable: Timetable) -> Set<Int> {
  Set.of(timetable.slots.map((_, slot) => slot.day()))
}

test "a job that would run past closing waits for the next working day, and a shorter one fills the gap" {
  var timetable = with_hours([(9, 10)])
  expect timetable.book(:set_up(PersonId(1), ModelId(1), 1), 0).describe()
    == "day 0, 9:00, technician 0"
  expect timetable.book(:hand_over(PersonId(1)), 0).describe() == "day 3, 9:00, technician 0"
  expect timetable.book(:wipe(LaptopId(1)), 0).describe() == "day 0, 9:45, technician 0"
  expect days_in(timetable) == Set.of([0, 3])
}

test "a job goes to whoever can start it soonest" {
  var timetable = with_hours([(13, 17), (9, 12)])
  expect timetable.book(:set_up(PersonId(1), ModelId(1), 1), 0).describe()
    == "day 0, 9:00, technician 1"
  expect timetable.book(:set_up(PersonId(2), ModelId(1), 1), 11 * 60 + 16).describe()
    == "day 0, 13:00, technician 0"
}

test "a job that's ready before the first day waits for it" {
  var timetable = with_hours([(0, 23)])
  ready = each(-1, -1440, -1_000_000)
  expect timetable.book(:set_up(PersonId(1), ModelId(1), 1), ready).describe()
    == "day 0, 0:00, technician 0"
  expect days_in(timetable) == Set.of([0])
}

test "a job is refused if nobody's day is long enough" {
  var nobody = with_hours([]), backward = with_hours([(17, 9)])
  expect nobody.book(:set_up(PersonId(1), ModelId(1), 1), 0) fails NoTime { minutes: 45 }
  expect backward.book(:wipe(LaptopId(1)), 0) fails NoTime { minutes: 15 }
}

test "weekends and days off aren't working days" {
  shop = Workshop { first_day: friday, days_off: [Date { year: 2027, month: 1, day: 12 }] }
  expect [0, 1, 4].map(day => "{shop.date_of(shop.first_open_from(day))}")
    == ["2027-01-08", "2027-01-11", "2027-01-13"]
}

test "a wipe's time over a weekend doesn't count" {
  shop = Workshop { first_day: friday }
  expect shop.end_of_wipe(20 * 60 + 59) == 23 * 60 + 59
  expect shop.end_of_wipe(21 * 60) == 3 * 24 * 60
}
