// Progress as it was saved before a bought laptop had a list of its set-ups.
import json { Json }
import ./plan { Jobs, Moves }
import ./progress { Bought, Progress }
import ./timetable { Job }
import ./workshop { Name, StartDate }

pub data ProgressV1 {
  bought: List<Bought> = [],
  done: Jobs = Map(),
  handed: Moves = Map(),
  renamed: Map<Job, Name> = Map(),
  appointments: Jobs = Map(),
  rest_from: StartDate? = none,
  is_settled: Bool = false,
}

pub ProgressV1 is Json

// A set-up was of the laptop that's meant for its person, if there is one.
pub fn upgraded(earlier: ProgressV1) -> Progress {
  var bought = earlier.bought, strays = List<Job>()
  for job, _ in earlier.done {
    :set_up(person, model) = job else continue
    if bought.find_where(it => it.person == person and it.model == model) is some(own) {
      bought[own].set_ups.push(job)
    } else {
      strays.push(job)
    }
  }

  for job in strays { place_stray(edit bought, job, earlier) }

  Progress {
    bought,
    done: earlier.done,
    handed: earlier.handed,
    renamed: earlier.renamed,
    appointments: earlier.appointments,
    rest_from: earlier.rest_from,
    is_settled: earlier.is_settled,
  }
}

// Where any other set-up is taken to have been, with the likeliest first. It's the latest on a
// laptop that has only earlier ones, unless that has been handed over.
type Guess = untouched | set_up_since | set_up_before | handed_over

fn place_stray(edit bought: List<Bought>, job: Job, earlier: ProgressV1) {
  for guess in Guess.all {
    at = bought.find_where(
      it => job.set_up_of()?.1 == it.model and guess_for(it, job, earlier) == guess
    ) else continue
    if guess == :set_up_before {
      bought[at].set_ups.push(job)
    } else {
      bought[at].set_ups.insert(0, job)
    }

    return
  }
}

fn guess_for(laptop: Bought, job: Job, earlier: ProgressV1) -> Guess {
  latest = laptop.set_ups.last() else return :untouched
  if earlier.done.keys().last_where(it => it == job or it == latest) == latest {
    return :set_up_since
  }

  if laptop.person is some(person) and earlier.handed.has(person) {
    :handed_over
  } else {
    :set_up_before
  }
}
