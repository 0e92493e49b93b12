// Brings in people and laptops from a spreadsheet, by pasting or from a file.
import browser
import calls
import locale
import uploads
import widgets/toasts
import ../document { Document }
import ../example { example_fleet, next_monday }
import ../snapshot { Snapshot }
import ../state/saving
import ../state/stored
import ../views/dialogs
import ../views/modal { FormModal }
import ./inventory

pub view ImportForm() {
  var rows = ""
  var replaces = stored.is_example

  action load(file: File) {
    restart if running

    @rows = (await Files.read_text(file))
      else return toasts.show("That file isn't UTF-8 text.", kind: :error)
  }

  <FormModal title="Import people and laptops">
    <form on.submit={await import_rows(@rows, @replaces)}>
      <p>
        "The first row names the columns: "
        <b>"Person, Role, Tag, Model, Year, System, Processor, Memory, Storage"</b>
        ", and if you like, Graphics, Light, Faulty, Wiped and Urgent. "
        "Leave Person blank for a laptop in stock. "
        <button type="button" class="link" on.click={download_sample()}>"Download a sample"</button>
      </p>
      // This is outside the drop zone, which could take the picture that Excel copies with its
      // cells.
      <textarea
        class="pasted"
        aria-label="Rows"
        autofocus
        placeholder="Paste from a spreadsheet"
        value={edit @rows}
      ></textarea>
      <uploads.DropZone class="row" on.files={for file in value { load(file) }}>
        <uploads.FileButton
          accept=".csv,.tsv,.txt"
          multiple={false}
          on.files={for file in value { load(file) }}
        >
          "Choose a file"
        </uploads.FileButton>
        <span class="muted">"or drop a CSV file here"</span>
      </uploads.DropZone>
      <label>
        <input type="checkbox" checked={edit @replaces}/>
        "Replace the people and laptops that are here"
      </label>
      <footer>
        <button type="button" on.click={dialogs.close()}>"Cancel"</button>
        <button class="primary" disabled={@rows.is_blank()}>"Import the rows"</button>
      </footer>
    </form>
  </FormModal>
}

fn download_sample() {
  Files.download(File([inventory.to_csv(example_fleet(next_monday()))], "sample.csv"))
}

fn import_rows(rows: Str, replaces: Bool) {
  await bring_in(rows, replaces) catch inventory.Unreadable(problem) {
    fail calls.invalid(problem.message)
  }
}

pub fn after_import(before: Snapshot, rows: Str, replaces: Bool) -> Document
    fails inventory.Unreadable {
  saved = before.document
  fleet = if replaces {
    inventory.with_only_rows(saved.fleet, rows)
  } else {
    inventory.with_rows(saved.fleet, rows)
  }

  next = before.with_fleet(fleet) catch refusal {
    fail inventory.Unreadable { message: refusal.message() }
  }

  leftovers_notice = saved.notice_after_import()
  Document { ..next, is_example: saved.is_example and not replaces, leftovers_notice }
}

fn bring_in(rows: Str, replaces: Bool) {
  before = saving.take_snapshot()
  here = before.document
  var imported = after_import(before, rows, replaces)
  warnings = inventory.warnings(rows)

  if replaces {
    is_replaced = await saving.replace_after_asking(
      now => {
        // Another tab may have saved, or the plan may have arrived, while the question was up.
        if now.document != here or before.plan is none {
          imported = after_import(now, rows, replaces)
        }

        copy imported
      },
      question: "Replace the people and laptops that are here?",
      detail: "Anyone who is in the new rows keeps their promise or exclusion. "
        + "If a promised laptop's tag is gone, they're promised any suitable laptop. "
        + "Everyone else goes, with their promises and exclusions. "
        + (if here.has_progress() { "The ticks and purchases stay. " } else { "" })
        + "Undo can bring them back, but only until this tab is closed or reloaded.",
    )
    if not is_replaced { return }
  } else {
    saving.save(_ => imported)
  }

  dialogs.close()

  (people, laptops) = (imported.fleet.people.size, imported.fleet.laptops.size)
  toasts.show(
    "The fleet has {people.with_noun("person", "people")} and {laptops.with_noun("laptop", "laptops")}."
  )
  new_roles =
    imported.fleet.roles.filter((id, _) => not here.fleet.roles.has(id)).map((_, role) => role.name)
  if not new_roles.is_empty() {
    warn("Under Roles, enter the needs of {locale.list(new_roles)}.")
  }

  for warning in warnings { warn(warning) }
}

// This stays until it's dismissed.
fn warn(text: Str) { toasts.show(text, kind: :warning, duration: 0s) }
