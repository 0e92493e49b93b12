// The controls for a rollout that has begun: when the rest starts, rebooking it, and starting over.
import widgets/dialog
import ../rules/fleet { Refusal }
import ../rules/plan { Plan }
import ../rules/recording
import ../rules/workshop { StartDate }
import ../state

pub view ProgressControls(plan: Plan) {
  has_appointments = not plan.progress.done.is_empty() and not plan.timetable.slots.is_empty()

  <div class="controls">
    <RestFrom/>
    <button
      disabled={not has_appointments or state.is_outdated}
      on.click={state.record(recording.rebook_rest)}
    >
      "Rebook the rest"
    </button>
    <button
      class="ghost danger"
      disabled={not state.whole.has_progress()}
      on.click={await clear_progress()}
    >
      "Clear progress"
    </button>
  </div>
}

view RestFrom() {
  // The field reports each date that's passed on the way to another, as April 28 is between March
  // 28 and April 2. Jobs would stay where that one put them, so each starts from the same plan.
  var before_choosing: Plan? = none
  var is_too_early = false
  live first_day = state.current.workshop.first_day

  fn press(key: KeyEvent) {
    if key.key == "Enter" {
      @before_choosing = none
    } else if @before_choosing is none {
      @before_choosing = state.latest
    }
  }

  fn choose(day: StartDate) {
    // A date that's half typed is often too early, so this is said only until the next one comes.
    @is_too_early = day < @first_day
    if @is_too_early { return }
    if state.is_outdated {
      return state.change_document(saved => saved.set_rest_from(day))
    }

    earlier = @before_choosing
    state.record(shown => {
      var next = recording.plan_rest_from(shown, day)
      if earlier is some(it)
          and it.fleet == shown.fleet
          and it.progress.done == shown.progress.done {
        next.appointments = recording.carried_forward(it).appointments
      }

      next
    })
  }

  <label>
    "Plan the rest from"
    <input
      type="date"
      min="{@first_day}"
      value={state.whole.progress?.rest_from else @first_day}
      on.pointerdown={@before_choosing = state.latest}
      on.keydown={press(event)}
      on.blur={@before_choosing = none}
      on.change={choose(value)}
    />
  </label>
  if @is_too_early {
    <small role="alert">{Refusal.before_first_day.message()}</small>
  }
}

fn clear_progress() {
  is_sure = await dialog.confirm(
    "Clear all progress?",
    detail: "This forgets the ticks, the purchases and the date, and plans again from the first day. "
      + "Undo can bring them back, but only until this tab is closed or reloaded.",
    accept: "Clear",
    is_destructive: true,
  )
  if is_sure {
    state.change_document(saved => saved.clear_progress(state.latest))
  }
}
