import browser
import locale
import ../reports/sheets { Entry, Sheet, Workday, clock }
import ../reports/words
import ../rules/plan { Plan }
import ../rules/recording
import ../rules/timetable { Job }
import ../state/planning
import ../state/saving
import ./export_buttons { ExportButtons }
import ./progress_controls { ProgressControls }
import ./timeline { Timeline }

pub view WorkSheets(plan: Plan) {
  // This is none for all the days. A shorter plan may not have the day that was chosen.
  var chosen: Int? = none
  live days = sheets.workdays_of(plan)
  live only: Int? = if @chosen is some(number) and number <= @days.size { number } else { none }
  live shown = @days.filter(day => @only is none or @only == day.number)
  live tickable = recording.tickable(plan)

  fn download() {
    Files.download(File([sheets.to_csv(@shown)], "work-sheets.csv"))
  }

  <header class="heading screen-only">
    <h1>"Work sheets"</h1>
    <select aria-label="Day" value={@only} on.change={@chosen = value}>
      <option value="">"All days"</option>
      for day in @days key day.number {
        <option value="{day.number}">{words.short_date(day.date)}</option>
      }
    </select>
    <ExportButtons
      can_download={not @days.is_empty()}
      can_print={not @days.is_empty()}
      on.download={download()}
    />
  </header>
  <ProgressControls plan={plan}/>
  if @days.is_empty() {
    <p class="empty">"This plan has no handovers, so there's no work to do."</p>
  } else {
    <Timeline days={@days} chosen={@only} on.choose={@chosen = value}/>
    <p class="muted hint screen-only">
      "Tick each job when it's done. A job can be ticked once what it waits for is ticked."
    </p>
  }
  for day in @shown key day.number {
    <div class="sheets">
      for sheet in day.sheets key sheet.technician {
        <WorkSheet day={day} day_count={@days.size} sheet={sheet} tickable={@tickable}/>
      }
      if day.sheets.is_empty() {
        <p class="empty screen-only">
          "On {words.short_date(day.date)}, there's only a wipe to wait for."
        </p>
      }
    </div>
  }
}

view WorkSheet(day: Workday, day_count: Int, sheet: Sheet, tickable: Set<Job>) {
  <article class="card work-sheet">
    <header>
      <h2>"{locale.date(day.date, :full)} · {sheet.technician}"</h2>
      <span class="muted">
        "Day {day.number} of {day_count}, {sheet.entries.size.with_noun("job", "jobs")}"
      </span>
    </header>
    <ol>
      for entry in sheet.entries key entry.job {
        <li class="job-{entry.kind.name}" class.done={entry.is_done}>
          <DoneBox entry={entry} is_in_turn={tickable.has(entry.job)}/>
          <span class="stripe"></span>
          <time>"{clock(entry.start)}–{clock(entry.end)}"</time>
          <div class="two-lines"><b>{entry.title}</b><small>{entry.note}</small></div>
        </li>
      }
    </ol>
  </article>
}

view DoneBox(entry: Entry, is_in_turn: Bool) {
  whose = if entry.kind == :set_up { " for {entry.subject}" } else { "" }

  <input
    type="checkbox"
    aria-label="Done: {entry.title}{whose}"
    checked={entry.is_done}
    disabled={not is_in_turn or planning.is_outdated}
    on.change={set_done(entry.job, checked)}
  />
}

fn set_done(job: Job, is_done: Bool) {
  saving.record_progress(plan => if is_done {
    recording.tick(plan, job)
  } else {
    recording.untick(plan, job)
  })
}
