// What's saved. A plan is worked out from this alone, so the same document always has the same
// plan.
import json { Json }
import unicode
import ./earlier_versions { DocumentV1, upgraded_document }
import ./rules/conflicts { could_have_happened }
import ./rules/fleet { Fleet }
import ./rules/plan { Moves }
import ./rules/progress { Progress }
import ./rules/saved_fleet { SavedFleet }
import ./rules/workshop { Name, Workshop }

// The notice that the roles, models, budget and technicians came from the example.
pub type Notice = shown | dismissed

pub data Document {
  fleet: Fleet,
  // The plan from before the latest change, which the next one stays close to.
  last_moves: Moves = Map(),
  // This is true from a step of progress, or a change to just marks or case, until any other edit.
  // Meanwhile there's no search, since that might find other moves.
  keeps_last_moves: Bool = false,
  is_example: Bool = false,
  // This is none unless rows have been imported into the example.
  leftovers_notice: Notice? = none,
  progress: Progress? = none,
} where progress is not some(made) or could_have_happened(fleet, made)

pub Document is Json {
  is_saved = true
  version = 2
  fn upgrade(take earlier: DocumentV1) -> Document { upgraded_document(earlier) }
}

pub fn Document.so_far(self) -> Progress { @progress else Progress {} }

pub fn Document.has_progress(self) -> Bool { @progress is some(made) and not made.is_empty() }

// This is none unless the text is a document that the editors could have made.
pub fn read_copy(text: Str) -> Document? {
  opened = try json.try_decode<Document>(text)
  if could_be_entered(opened.fleet.workshop) { opened } else { none }
}

// The rules that the settings screen keeps. With two technicians of one name, for instance, the
// sheets would show someone with two jobs at once.
fn could_be_entered(shop: Workshop) -> Bool {
  first_repeat(shop.technicians.map(technician => technician.name)) is none
    and shop.technicians.all(technician => technician.shift_minutes() > 0)
    and Set.of(shop.days_off).size == shop.days_off.size
}

// A copy's fleet is the same in every version, so this skips the number that says which it is.
data UncheckedCopy { fleet: SavedFleet }
UncheckedCopy is Json { removed = ["stet_version"] }

// A name or tag that a copy has twice, so that someone can mend it.
pub fn repeated_name_in(text: Str) -> Text? {
  saved = (try json.try_decode<UncheckedCopy>(text)).fleet
  lists: List<List<Name>> = [
    saved.roles.map((_, role) => role.name),
    saved.people.map((_, person) => person.name),
    saved.laptops.map((_, laptop) => laptop.tag),
    saved.models.map((_, model) => model.name),
    saved.workshop.technicians.map(technician => technician.name),
  ]

  lists.filter_map(names => first_repeat(names)).first()
}

fn first_repeat(names: [Name]) -> Text? {
  var seen = Set<Text>()
  for name in names {
    if not seen.add(unicode.name_key(name)) { return name }
  }

  none
}
