// What earlier versions of the page saved, and how that's read now.
import json { Json }
import ./document { Document, Notice }
import ./rules/conflicts { could_have_happened }
import ./rules/fleet { Fleet }
import ./rules/ids { LaptopId, ModelId, PersonId }
import ./rules/plan { Moves }
import ./rules/progress { Bought, Progress }
import ./rules/records { Price }
import ./rules/timetable { Booking, Job }
import ./rules/workshop { Name, StartDate }

// This had no `keeps_last_moves`, which its progress held as `is_settled`.
pub data DocumentV1 {
  fleet: Fleet,
  last_moves: Moves = Map(),
  is_example: Bool = false,
  leftovers_notice: Notice? = none,
  progress: ProgressV2? = none,
} where progress is not some(made) or could_have_happened(fleet, as_progress(made))

pub DocumentV1 is Json

pub fn upgraded_document(earlier: DocumentV1) -> Document {
  Document {
    fleet: earlier.fleet,
    last_moves: earlier.last_moves,
    keeps_last_moves: earlier.progress?.is_settled == true,
    is_example: earlier.is_example,
    leftovers_notice: earlier.leftovers_notice,
    progress: if earlier.progress is some(made) { as_progress(made).unless_empty() } else { none },
  }
}

// A first set-up had no number, and the later ones were another kind of job.
pub type JobV1 =
  | set_up(PersonId, ModelId)
  | wipe(LaptopId)
  | hand_over(PersonId)
  | set_up_again(PersonId, ModelId, Int)

fn as_job(earlier: JobV1) -> Job {
  match earlier {
    :set_up(person, model) => :set_up(person, model, 1)
    :set_up_again(person, model, number) => :set_up(person, model, number)
    :wipe(laptop) => :wipe(laptop)
    :hand_over(person) => :hand_over(person)
  }
}

pub data BoughtV1 {
  model: ModelId,
  price: Price,
  person: PersonId? = none,
  set_ups: List<JobV1> = [],
}

pub data ProgressV2 {
  bought: List<BoughtV1> = [],
  done: Map<JobV1, Booking> = Map(),
  handed: Moves = Map(),
  renamed: Map<JobV1, Name> = Map(),
  appointments: Map<JobV1, Booking> = Map(),
  rest_from: StartDate? = none,
  is_settled: Bool = false,
}

pub ProgressV2 is Json {
  version = 2
  fn upgrade(take earlier: ProgressV1) -> ProgressV2 { with_lists_of_set_ups(earlier) }
}

fn as_progress(earlier: ProgressV2) -> Progress {
  Progress {
    bought: earlier.bought.map(it => Bought {
      model: it.model,
      price: it.price,
      person: it.person,
      set_ups: it.set_ups.map(as_job),
    }),
    done: by_job(earlier.done),
    handed: earlier.handed,
    renamed: by_job(earlier.renamed),
    appointments: by_job(earlier.appointments),
    rest_from: earlier.rest_from,
  }
}

fn by_job<Value: Copy + Owned>(earlier: Map<JobV1, Value>) -> Map<Job, Value> {
  Map.of_pairs(earlier.map((job, value) => (as_job(job), value)))
}

// In this, a bought laptop had no list of its set-ups.
pub data ProgressV1 {
  bought: List<BoughtV1> = [],
  done: Map<JobV1, Booking> = Map(),
  handed: Moves = Map(),
  renamed: Map<JobV1, Name> = Map(),
  appointments: Map<JobV1, Booking> = Map(),
  rest_from: StartDate? = none,
  is_settled: Bool = false,
}

pub ProgressV1 is Json

// A set-up was of the laptop that's meant for its person, if there is one.
fn with_lists_of_set_ups(earlier: ProgressV1) -> ProgressV2 {
  var bought = earlier.bought, strays = List<JobV1>()
  for job, _ in earlier.done {
    :set_up(person, model) = job else continue
    if bought.find_where(it => it.person == person and it.model == model) is some(own) {
      bought[own].set_ups.push(job)
    } else {
      strays.push(job)
    }
  }

  for job in strays { place_stray(edit bought, job, earlier) }

  ProgressV2 {
    bought,
    done: earlier.done,
    handed: earlier.handed,
    renamed: earlier.renamed,
    appointments: earlier.appointments,
    rest_from: earlier.rest_from,
    is_settled: earlier.is_settled,
  }
}

// Where any other set-up is taken to have been, with the likeliest first. It's the latest on a
// laptop that has only earlier ones, unless that has been handed over.
type Guess = untouched | set_up_since | set_up_before | handed_over

fn place_stray(edit bought: List<BoughtV1>, job: JobV1, earlier: ProgressV1) {
  for guess in Guess.all {
    at = bought.find_where(
      it => as_job(job).is_set_up_of(it.model) and guess_for(it, job, earlier) == guess
    ) else continue
    if guess == :set_up_before {
      bought[at].set_ups.push(job)
    } else {
      bought[at].set_ups.insert(0, job)
    }

    return
  }
}

fn guess_for(laptop: BoughtV1, job: JobV1, earlier: ProgressV1) -> Guess {
  latest = laptop.set_ups.last() else return :untouched
  if earlier.done.keys().last_where(it => it == job or it == latest) == latest {
    return :set_up_since
  }

  if laptop.person is some(person) and earlier.handed.has(person) {
    :handed_over
  } else {
    :set_up_before
  }
}
