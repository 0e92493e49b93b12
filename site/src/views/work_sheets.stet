import browser
import locale
import ../reports/sheets { Sheet, Workday, clock }
import ../reports/words
import ../rules/plan { Plan }
import ./export_buttons { ExportButtons }
import ./timeline { Timeline }

pub view WorkSheets(plan: Plan) {
  // This is none for all the days. A shorter plan may not have the day that was chosen.
  var chosen: Int? = none
  live days = sheets.workdays_of(plan)
  live only: Int? = if @chosen is some(number) and number <= @days.size { number } else { none }
  live shown = @days.filter(day => @only is none or @only == day.number)

  fn download() {
    Files.download(File([sheets.to_csv(@shown)], "work-sheets.csv"))
  }

  <header class="heading screen-only">
    <h1>"Work sheets"</h1>
    <select aria-label="Day" value={@only} on.change={@chosen = value}>
      <option value="">"All days"</option>
      for day in @days key day.number {
        <option value="{day.number}">{words.short_date(day.date)}</option>
      }
    </select>
    <ExportButtons is_empty={@days.is_empty()} on.download={download()}/>
  </header>
  if @days.is_empty() {
    <p class="empty">"This plan has no handovers, so there's no work to do."</p>
  } else {
    <Timeline days={@days} chosen={@only} on.choose={@chosen = value}/>
  }
  for day in @shown key day.number {
    <div class="sheets">
      for sheet in day.sheets key sheet.technician {
        <WorkSheet day={day} day_count={@days.size} sheet={sheet}/>
      }
      if day.sheets.is_empty() {
        <p class="empty screen-only">
          "On {words.short_date(day.date)}, there's only a wipe to wait for."
        </p>
      }
    </div>
  }
}

view WorkSheet(day: Workday, day_count: Int, sheet: Sheet) {
  <article class="card work-sheet">
    <header>
      <h2>"{locale.date(day.date, :full)} · {sheet.technician}"</h2>
      <span class="muted">
        "Day {day.number} of {day_count}, {sheet.entries.size.with_noun("job", "jobs")}"
      </span>
    </header>
    <ol>
      for entry in sheet.entries key entry.start {
        <li class="job-{entry.kind.name}">
          <span class="tick"></span>
          <time>"{clock(entry.start)}–{clock(entry.end)}"</time>
          <div class="two-lines"><b>{entry.title}</b><small>{entry.note}</small></div>
        </li>
      }
    </ol>
  </article>
}
