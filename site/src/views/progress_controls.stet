// The controls for a rollout that has begun: when the rest starts, rebooking it, and starting over.
import widgets/dialog
import ../rules/plan { Plan }
import ../rules/recording
import ../rules/refusals { Refusal }
import ../rules/workshop { StartDate }
import ../state/planning
import ../state/saving
import ../state/stored
import ./date_field { DateField }

pub view ProgressControls(plan: Plan) {
  has_appointments = not plan.progress.done.is_empty() and not plan.timetable.slots.is_empty()

  <div class="controls">
    <RestFrom/>
    <button
      disabled={not has_appointments or planning.is_outdated}
      on.click={saving.record_progress(recording.rebook_rest)}
    >
      "Rebook the rest"
    </button>
    <button
      class="ghost danger"
      disabled={not stored.document.has_progress()}
      on.click={await clear_progress()}
    >
      "Clear progress"
    </button>
  </div>
}

view RestFrom() {
  var refusal: Refusal? = none
  live first_day = stored.fleet.workshop.first_day

  fn choose(chosen: StartDate?) {
    @refusal = none
    saving.save_date(chosen, (before, day) => before.with_rest_from(day)) catch reason {
      @refusal = reason
    }
  }

  <label>
    "Plan the rest from"
    <DateField
      id="rest-from"
      min="{@first_day}"
      day={stored.document.progress?.rest_from else @first_day}
      on.choose={choose(value)}
    />
  </label>
  if @refusal is some(refusal) { <small role="alert">{refusal.message()}</small> }
}

fn clear_progress() {
  is_sure = await dialog.confirm(
    "Clear all progress?",
    detail: "This forgets the ticks, the purchases and the date, and plans again from the first day. "
      + "Undo can bring them back, but only until this tab is closed or reloaded.",
    accept: "Clear",
    is_destructive: true,
  )
  if is_sure { saving.save(now => now.without_progress()) }
}
