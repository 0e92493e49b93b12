// The whole rollout at a glance, with a lane for each work sheet and a block for each job.
import ../reports/sheets { Entry, Kind, Workday, clock }
import ../reports/words

const max_hour_labels = 10

// The hours that the lanes cover.
data Hours { first: Int, last: Int }

fn hours_of(days: [Workday]) -> Hours {
  entries = days.flat_map(day => day.sheets.flat_map(sheet => sheet.entries))
  Hours {
    first: entries.map(entry => entry.start / 60).min() else 0,
    last: entries.map(entry => entry.end.ceil_div(60)).max() else 24,
  }
}

fn Hours.percent(self, minutes: Int) -> F64 { 100.0 * F64(minutes) / F64(60 * (@last - @first)) }

pub view Timeline(days: List<Workday>, chosen: Int?, on.choose: Int?) {
  live hours = hours_of(days)
  live label_step = (@hours.last - @hours.first).ceil_div(max_hour_labels)

  <section class="card timeline screen-only" aria-label="Timeline">
    <div class="scale" aria-hidden="true">
      for offset in 0..@hours.last - @hours.first if offset % @label_step == 0 {
        <small style.left="{@hours.percent(60 * offset)}%">
          "{@hours.first + offset}"<span class="wide-only">":00"</span>
        </small>
      }
    </div>
    for day in days key day.number {
      <button
        class="plain day"
        aria-label="Show only {words.short_date(day.date)}"
        aria-pressed={chosen == day.number}
        on.click={on.choose(if chosen == day.number { none } else { day.number })}
      >
        <b>{words.short_date(day.date)}</b>
        for sheet in day.sheets key sheet.technician {
          <small>{sheet.technician}</small>
          <span class="lane">
            for entry in sheet.entries key entry.job { <Block entry={entry} hours={@hours}/> }
          </span>
        }
      </button>
    }
    <ul class="legend">
      for kind in Kind.all { <li class="job-{kind.name}">{kind.label}</li> }
    </ul>
  </section>
}

view Block(entry: Entry, hours: Hours) {
  <span
    class="block job-{entry.kind.name}"
    class.done={entry.is_done}
    style.left="{hours.percent(entry.start - 60 * hours.first)}%"
    style.width="{hours.percent(entry.end - entry.start)}%"
    data-tip="{clock(entry.start)} {entry.title}"
  >
    <span>{entry.subject}</span>
  </span>
}
