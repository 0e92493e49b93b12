// The document that the browser keeps. Views read it here, and change it through saving.stet.
import storage
import ../document { Document }
import ../example { example_fleet, next_monday }
import ./history

const storage_key = "hand-me-downs"

var first_visit = Document { fleet: example_fleet(next_monday()), is_example: true }

// Undo would erase what another tab has done, so that tab's change ends the history.
live slot = storage.slot(storage_key, @first_visit, on.outside_change: history.clear())

// The slot moves a text that it can't read to this key, when it next saves.
live set_aside = storage.slot("{storage_key}.unread", "", from_text: as_text, to_text: as_saved)

pub live document = @slot.value
pub live fleet = @slot.value.fleet
pub live is_example = @slot.value.is_example
pub live has_unchecked_leftovers = @slot.value.leftovers_notice == :shown
pub live is_unreadable = @slot.is_unreadable
pub live has_unread_work = @slot.is_unreadable or @set_aside.found is not none

fn as_text(saved: Str) -> Text? { saved }

fn as_saved(text: Text) -> Text { text }

pub fn unread_work() -> Text? {
  if @slot.is_unreadable { Storage.get(:local, storage_key) } else { @set_aside.found }
}

// Whatever is written has to start from this, since a tab may have missed another's change.
pub fn read_again() -> Document {
  @slot.read_again()
  @slot.value
}

pub fn has_saved_work() -> Bool {
  @slot.read_again()
  @slot.found is not none
}

pub fn write(next: Document) { @slot.set(next) }
