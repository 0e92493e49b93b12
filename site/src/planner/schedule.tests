import ../rules/fixtures { laptop_tagged, model_named, person_named, two_model_office }
import ../rules/plan { Moves, approve }
import ../rules/records { Person, Source }
import ../rules/timetable { Job }
import ../rules/workshop { clock_at }
import ./chains { chains_of }

const team = two_model_office(5000)
const eve = person_named(team, "Eve")
const ana = person_named(team, "Ana")
const sal = person_named(team, "Sal")
const eves = laptop_tagged(team, "Eve-1")
const anas = laptop_tagged(team, "Ana-1")
const big_model = model_named(team, "Big")
const big = Source.new(big_model)

fn start_of(timetable: Timetable, job: Job) -> Text {
  slot = timetable.slots[job]
  "day {slot.day()} {clock_at(slot.start).hour}:{clock_at(slot.start).minute.zero_pad(2)}"
}

test "a chain waits for each wipe, and carries on the next morning" {
  moves: Moves = Map.of_pairs([(sal, Source.used(anas)), (eve, big), (ana, :used(eves))])
  timetable = schedule(team, chains_of(team, moves))
  expect start_of(timetable, :set_up(eve, big_model, 1)) == "day 0 9:00"
  expect start_of(timetable, :hand_over(eve)) == "day 0 9:45"
  expect start_of(timetable, :wipe(eves)) == "day 0 10:15"
  expect start_of(timetable, :hand_over(ana)) == "day 0 13:30"
  expect start_of(timetable, :wipe(anas)) == "day 0 14:00"
  expect start_of(timetable, :hand_over(sal)) == "day 1 9:00"
  expect start_of(timetable, :wipe(laptop_tagged(team, "Sal-1"))) == "day 1 9:30"
  expect approve(team, moves, timetable).timetable.slots.size == 7
}

test "the longest chain goes first, unless another has someone urgent" {
  moves: Moves = Map.of_pairs([(sal, big), (eve, big), (ana, :used(eves))])
  expect chains_of(team, moves).map(chain => chain.links[0].person) == [eve, sal]
  var hurried = team
  hurried.save_person(sal, Person { ..team.people[sal], is_urgent: true })
  expect chains_of(hurried, moves).map(chain => chain.links[0].person) == [sal, eve]
}
