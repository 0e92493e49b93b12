// Orders the work of each chain around the technicians' time.
import ../rules/timetable { Timetable }
import ../rules/workshop { Workshop }
import ./chains { Chain }

// Earlier chains get the first pick of the time, and later ones fill the gaps that their wipes
// leave.
pub fn schedule(workshop: Workshop, chains: [Chain]) -> Timetable {
  var timetable = Timetable(workshop)
  for chain in chains { book_chain(edit timetable, chain) }

  timetable
}

fn book_chain(edit timetable: Timetable, chain: Chain) {
  var freed_at = 0
  for link in chain.links {
    ready = match link.gets {
      :new(model) => timetable.book(:set_up(link.person, model), freed_at).end
      :used(laptop) => {
        wipe = timetable.book(:wipe(laptop), freed_at)
        timetable.workshop.end_of_wipe(wipe.end)
      }
    }

    freed_at = timetable.book(:hand_over(link.person), ready).end
  }

  // The last laptop is wiped too, before it goes into stock or is retired.
  if chain.links.last()?.hands_in is some(laptop) { _ = timetable.book(:wipe(laptop), freed_at) }
}
