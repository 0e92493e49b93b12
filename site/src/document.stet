// What's saved. A plan is worked out from this alone, so the same document always has the same
// plan.
import json { Json }
import unicode
import ./rules/fleet { Fleet }
import ./rules/plan { Moves }
import ./rules/workshop { Workshop }

// `last_moves` is the plan from before the latest change, which the next one stays close to.
pub data Document { fleet: Fleet, last_moves: Moves = Map(), is_example: Bool = false }
pub Document is Json

// This is none unless the text is a document that the editors could have made.
pub fn read_copy(text: Str) -> Document? {
  opened = try json.try_decode<Document>(text)
  if could_be_entered(opened.fleet.workshop) { opened } else { none }
}

// The rules that the settings screen keeps. With two technicians of one name, for instance, the
// sheets would show someone with two jobs at once.
fn could_be_entered(shop: Workshop) -> Bool {
  names = shop.technicians.map(technician => unicode.name_key(technician.name))
  Set.of(names).size == names.size
    and shop.technicians.all(technician => technician.shift_minutes() > 0)
    and Set.of(shop.days_off).size == shop.days_off.size
}
