// Who does the work, when, how long it takes, and when a laptop is too old to pass on.
import calls
import icons { Icon }
import locale
import time { Date }
import ../rules/records { Currency }
import ../rules/workshop { JobMinutes, StartDate }
import ../state/saving
import ../state/stored
import ../views/date_field { DateField }
import ./parts { Heading }
import ./technicians { Technicians }

pub view SettingsScreen() {
  <Heading
    title="Time and settings"
    about="The handovers are fitted into these hours, from Monday to Friday."
  ></Heading>
  <div class="settings">
    <Technicians/>
    <Calendar/>
    <JobTimes/>
    <FleetPolicy/>
  </div>
}

view Calendar() {
  live days_off = stored.fleet.workshop.days_off

  fn add_day_off(day: Date) {
    if not @days_off.has(day) {
      saving.edit_fleet(fleet => fleet.workshop.days_off.push(day))
    }
  }

  <section class="card stack">
    <h2>"Calendar"</h2>
    <div class="fields">
      <label>
        "First day"
        <DateField
          id="first-day"
          day={stored.fleet.workshop.first_day}
          on.choose={choose_first_day(value)}
        />
        if stored.document.so_far().done.is_empty() {
          <small>"The new laptops have arrived by then."</small>
        } else {
          <small>"This can't change while a job is ticked."</small>
        }
      </label>
      <form
        class="day-off"
        on.submit={
          add_day_off(form)
          form.reset()
        }
      >
        <label>"A day off" <input type="date" name="day"/></label>
        <button>"Add"</button>
      </form>
    </div>
    <div class="row" tabindex="-1">
      for day in @days_off.sorted() key day {
        <button
          class="small"
          aria-label="Remove {locale.date(day)}"
          on.click={saving.edit_fleet(
            fleet => fleet.workshop.days_off.retain(other => other != day)
          )}
        >
          "Off on {locale.date(day)}"
          <Icon name={icons.x}/>
        </button>
      }
    </div>
  </section>
}

fn choose_first_day(chosen: StartDate?) {
  saving.save_date(
    chosen,
    (before, day) => before.with_edit(fleet => fleet.workshop.first_day = day),
  ) catch refusal {
    fail calls.invalid(refusal.message())
  }
}

view JobTimes() {
  live timings = stored.fleet.workshop.timings

  <section class="card stack">
    <h2>"Minutes for each job"</h2>
    <div class="fields">
      <MinutesField
        label="Setting up a new laptop"
        minutes={@timings.set_up}
        on.change={saving.edit_fleet(fleet => fleet.workshop.timings.set_up = value)}
      />
      <MinutesField
        label="Handing over, and moving files"
        minutes={@timings.hand_over}
        on.change={saving.edit_fleet(fleet => fleet.workshop.timings.hand_over = value)}
      />
      <MinutesField
        label="Starting a wipe"
        minutes={@timings.wipe_start}
        on.change={saving.edit_fleet(fleet => fleet.workshop.timings.wipe_start = value)}
      />
      <label>
        "The wipe, which runs by itself"
        <input
          inputmode="numeric"
          value={@timings.wipe_run}
          on.change={saving.edit_fleet(fleet => fleet.workshop.timings.wipe_run = value)}
        />
      </label>
    </div>
  </section>
}

view MinutesField(label: Str, minutes: JobMinutes, on.change: JobMinutes) {
  <label>{label} <input inputmode="numeric" value={minutes} on.change={on.change(value)}/></label>
}

view FleetPolicy() {
  live policy = stored.fleet.policy

  <section class="card stack">
    <h2>"Policy"</h2>
    <div class="fields">
      <label>
        "Retirement age (years)"
        <input
          inputmode="numeric"
          value={@policy.retire_age}
          on.change={saving.edit_fleet(fleet => fleet.policy.retire_age = value)}
        />
        <small>"A laptop this old isn't passed on."</small>
      </label>
      <label>
        "Currency"
        <select
          value={@policy.currency}
          on.change={saving.edit_fleet(fleet => fleet.policy.currency = value)}
        >
          for currency in Currency.all { <option value={currency.name}>{currency.code}</option> }
        </select>
        <small>"Prices aren't converted."</small>
      </label>
    </div>
  </section>
}
