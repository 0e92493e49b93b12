// Orders the work of each chain around the technicians' time.
import ../rules/fleet { is_same_name }
import ../rules/progress { Progress }
import ../rules/timetable { Slot, Timetable }
import ../rules/workshop { Workshop }
import ./chains { Chain }

// Earlier chains get the first pick of the time, and later ones fill the gaps that their wipes
// leave.
pub fn schedule(
  workshop: Workshop,
  chains: [Chain],
  progress: Progress = Progress {},
) -> Timetable {
  var timetable = Timetable(
    workshop,
    from: progress.start_of_rest(workshop),
    taken: used_time(workshop, progress),
  )
  for chain in chains {
    var ready = 0
    for job in chain.jobs() {
      if not progress.done.has(job) { _ = timetable.book(job, ready) }
      ready = progress.done.get(job)?.over_at else timetable.booking(job).over_at
    }
  }

  timetable
}

// The time that today's technicians spent on the jobs that are done.
fn used_time(workshop: Workshop, progress: Progress) -> List<Slot> {
  var slots = List<Slot>()
  for technician, it in workshop.technicians {
    for _, done in progress.done {
      if done.technician == it.name or is_same_name(done.technician, it.name) {
        slots.push(Slot { technician, start: done.start, end: done.end })
      }
    }
  }

  slots
}
