// Saves the whole document to a file, opens one, or starts again.
import browser
import icons { Icon }
import json
import uploads
import widgets/menus { MenuItem }
import widgets/toasts
import ../document { Document, read_copy, repeated_name_in }
import ../example { blank_fleet, example_fleet, next_monday }
import ../state/saving
import ../state/stored
import ./inventory

pub view FileMenu() {
  <uploads.FileButton
    class="ghost"
    aria-label="Open a saved copy"
    accept=".json"
    multiple={false}
    on.files={for file in value { open_copy(file) }}
  >
    <Icon name={icons.folder_open}/>
    <span class="wide-only">"Open"</span>
  </uploads.FileButton>
  <button class="ghost" aria-label="Save a copy" on.click={save_copy()}>
    <Icon name={icons.save}/>
    <span class="wide-only">"Save a copy"</span>
  </button>
  <menus.Menu class="ghost icon" aria-label="More">
    view label() { <Icon name={icons.ellipsis}/> }
    <MenuItem on.click={download_inventory()}>"Download the inventory as CSV"</MenuItem>
    if stored.has_unread_work {
      <MenuItem on.click={download_unread_work()}>
        "Download the work that couldn't be read"
      </MenuItem>
    }
    <MenuItem on.click={start_afresh()}>"Start with an empty fleet"</MenuItem>
    <MenuItem on.click={load_example()}>"Load the example"</MenuItem>
  </menus.Menu>
}

fn save_copy() {
  Files.download(File([json.encode(stored.document)], "laptop-plan.json"))
}

fn download_inventory() {
  Files.download(File([inventory.to_csv(stored.fleet)], "inventory.csv"))
}

pub fn download_unread_work() {
  Files.download(File([stored.unread_work() else return], "unread-laptop-plan.json"))
}

action open_copy(file: File) {
  queue if running

  contents = await Files.read_text(file)
  if contents is some(text) and read_copy(text) is some(opened) {
    replace_with(opened)
  } else if contents is some(text) and repeated_name_in(text) is some(name) {
    toasts.show(
      "That copy has “{name}” twice. Change one in a text editor, and open it again.",
      kind: :error,
    )
  } else {
    toasts.show("That isn't a copy that this page saved, or it has been damaged.", kind: :error)
  }
}

pub fn start_afresh() { replace_with(Document { fleet: blank_fleet(next_monday()) }) }

fn load_example() {
  replace_with(Document { fleet: example_fleet(next_monday()), is_example: true })
}

action replace_with(next: Document) {
  skip if running

  _ = await saving.replace_after_asking(_ => next)
}
