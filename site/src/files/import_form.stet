// Brings in people and laptops from a spreadsheet, by pasting or from a file.
import browser
import calls
import uploads
import widgets/toasts
import ../document { Document }
import ../example { example_fleet, next_monday }
import ../rules/fleet { Fleet }
import ../rules/refusals { Refusal }
import ../snapshot { Snapshot }
import ../state/saving
import ../state/stored
import ../views/dialogs
import ../views/modal { FormModal }
import ./inventory
import ./sheet { LeftOut, Row, Unreadable, read_sheet }
import ./warnings

pub view ImportForm() {
  var rows = ""
  var replaces = stored.is_example

  action load(file: File) {
    restart if running

    @rows = (await Files.read_text(file))
      else return toasts.show("That file isn't UTF-8 text.", kind: :error)
  }

  <FormModal title="Import people and laptops">
    <form on.submit={await submit(@rows, @replaces)}>
      <p>
        "The first row names the columns: "
        <b>"Person, Role, Tag, Model, Year, System, Processor, Memory, Storage"</b>
        ", and if you like, Graphics, Light, Faulty, Wiped and Urgent. "
        "Leave Person blank for a laptop in stock. "
        <button type="button" class="link" on.click={download_sample()}>"Download a sample"</button>
      </p>
      // This is outside the drop zone, which could take the picture that Excel copies with its
      // cells.
      <textarea
        class="pasted"
        aria-label="Rows"
        autofocus
        placeholder="Paste from a spreadsheet"
        value={edit @rows}
      ></textarea>
      <uploads.DropZone class="row" on.files={for file in value { load(file) }}>
        <uploads.FileButton
          accept=".csv,.tsv,.txt"
          multiple={false}
          on.files={for file in value { load(file) }}
        >
          "Choose a file"
        </uploads.FileButton>
        <span class="muted">"or drop a CSV file here"</span>
      </uploads.DropZone>
      <label>
        <input type="checkbox" checked={edit @replaces}/>
        "Replace the people and laptops that are here"
      </label>
      <footer>
        <button type="button" on.click={dialogs.close()}>"Cancel"</button>
        <button class="primary" disabled={@rows.is_blank()}>"Import the rows"</button>
      </footer>
    </form>
  </FormModal>
}

fn download_sample() {
  Files.download(File([inventory.to_csv(example_fleet(next_monday()))], "sample.csv"))
}

fn submit(text: Str, replaces: Bool) {
  await bring_in(text, replaces) catch problem {
    match problem {
      Unreadable(it) => fail calls.invalid(it.message)
      Refusal(it) => fail calls.invalid(it.message())
      calls.CallError(it) => fail it
    }
  }
}

fn bring_in(text: Str, replaces: Bool) {
  sheet = read_sheet(text)
  before = saving.take_snapshot()

  // This comes before any question, so that nobody is asked about rows that would be refused.
  tried = before.with_import(sheet.rows, replaces)
  saved = if replaces {
    (await replace_everyone(sheet.rows, before, tried)) else return
  } else {
    saving.save(_ => tried)
    tried
  }

  dialogs.close()
  report(before.document.fleet, saved.fleet, sheet.left_out)
}

// `tried` is what the rows made of `before`. This returns none if the question is declined.
fn replace_everyone(rows: [Row], before: Snapshot, tried: Document) -> Document? {
  await saving.replace_after_asking(
    now => {
      // Another tab may have saved, or the plan may have arrived, while the question was up.
      still_stands = now.document == before.document and before.plan is not none
      if still_stands { tried } else { now.with_import(rows, true) }
    },
    question: "Replace the people and laptops that are here?",
    detail: "Anyone who is in the new rows keeps their promise or exclusion. "
      + "If a promised laptop's tag is gone, they're promised any suitable laptop. "
      + "Everyone else goes, with their promises and exclusions. "
      + (if before.document.has_progress() { "The ticks and purchases stay. " } else { "" })
      + "Undo can bring them back, but only until this tab is closed or reloaded.",
  )
}

fn report(before: Fleet, after: Fleet, left_out: LeftOut) {
  (people, laptops) = (after.people.size, after.laptops.size)
  toasts.show(
    "The fleet has {people.with_noun("person", "people")} and {laptops.with_noun("laptop", "laptops")}."
  )
  if warnings.about_new_roles(before, after) is some(warning) { warn(warning) }
  for warning in warnings.about_left_out(left_out) { warn(warning) }
}

// This stays until it's dismissed.
fn warn(text: Str) { toasts.show(text, kind: :warning, duration: 0s) }
