// Orders the work of each chain around the technicians' time.
import ../rules/fleet { Fleet }
import ../rules/names { is_same_name }
import ../rules/plan { Jobs }
import ../rules/progress { Progress }
import ../rules/timetable { Job, Slot, Timetable }
import ../rules/workshop { Workshop }
import ./chains { Chain }

// Holding an appointment can be just what makes it late, and then drafts would never agree. So once
// one has been released this often, its chain gets the first pick of the time.
const releases_before_first_pick = 5

// If that isn't enough, it's held for good, which at worst leaves its time unused.
const max_releases = 10

// `technician` is a position in the workshop's list.
data Appointment { technician: Size, start: Int }
type Appointments = Map<Job, Appointment>

// `ready` has the jobs whose appointment isn't before the end of what they wait for.
data Draft { timetable: Timetable, ready: Set<Job> }

// Appointments are held while the other jobs are fitted round them, and only then is it known which
// ones are ready in time. So this drafts the timetable again, holding just those, until they agree.
pub fn schedule(fleet: Fleet, chains: [Chain], progress: Progress = Progress {}) -> Timetable {
  workshop = fleet.workshop
  work = chains.map(chain => chain.jobs(fleet, progress))
  blank = Timetable(
    workshop,
    from: progress.start_of_rest(workshop),
    taken: used_time(workshop, progress),
  )
  wanted = appointments_in(workshop, work, progress)
  var held = Set.of(wanted.keys()), releases = Map<Job, Int>()
  loop {
    in_order = work.sorted_by(jobs => {
      not jobs.any(job => (releases.get(job) else 0) > releases_before_first_pick)
    })

    found = draft(copy blank, in_order, progress.done, wanted, held)
    for job in held {
      if not found.ready.has(job) { releases.increment(job) }
    }

    next = Set.of(
      wanted.keys().filter(job => found.ready.has(job) or (releases.get(job) else 0) > max_releases)
    )
    if next == held { return found.timetable }
    held = next
  }
}

// Earlier chains get the first pick of the time, and later ones fill the gaps that their wipes
// leave. `work` has each chain's jobs.
fn draft(
  take timetable: Timetable,
  work: [List<Job>],
  done: Jobs,
  wanted: Appointments,
  held: Set<Job>,
) -> Draft {
  for job, it in wanted {
    if held.has(job) { timetable.book_at(job, it.technician, it.start) }
  }

  var ready = Set<Job>()
  for jobs in work {
    var ready_at = 0
    for job in jobs {
      if done.get(job) is some(booking) {
        ready_at = booking.over_at
        continue
      }

      timetable.cancel(job)
      if wanted.get(job) is some(it) and it.start >= ready_at {
        ready.add(job)
        timetable.book_at(job, it.technician, it.start)
      }

      if not timetable.slots.has(job) { _ = timetable.book(job, ready_at) }
      ready_at = timetable.booking(job).over_at
    }
  }

  Draft { timetable, ready }
}

// The earliest come first, since they're the ones to keep if longer jobs now overlap.
fn appointments_in(workshop: Workshop, work: [List<Job>], progress: Progress) -> Appointments {
  var found = List<(Job, Appointment)>()
  for job in work.flatten() {
    if progress.done.has(job) { continue }
    booking = progress.appointment_for(job) else continue
    technician = workshop.technicians.find_where(it => it.name == booking.technician) else continue
    found.push((job, Appointment { technician, start: booking.start }))
  }

  Map.of_pairs(found.sorted_by(((_, it)) => it.start))
}

// The time that today's technicians spent on the jobs that are done.
fn used_time(workshop: Workshop, progress: Progress) -> List<Slot> {
  var slots = List<Slot>()
  for technician, it in workshop.technicians {
    for job, done in progress.done {
      if done.technician == it.name
          or progress.renamed.get(job) == it.name
          or is_same_name(done.technician, it.name) {
        slots.push(Slot { technician, start: done.start, end: done.end })
      }
    }
  }

  slots
}
