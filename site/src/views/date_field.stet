// A date that's saved with no button to press. The browser reports each date that's passed on the
// way to another, as April 28 is between March 28 and April 2, and only the last may count.
import page { Window }
import time { Date }
import widgets/toasts
import ../rules/workshop { StartDate }
import ../state/history

// A typed date is reported once Enter is pressed or the field is left. A picked one is reported
// at once, and until the field is left, any later date takes its place.
type Stage = at_rest | typed | picked

// `on.choose` hears none for a date that's incomplete or too far off, and has to save by
// `saving.save_date`.
pub view DateField(id: Literal, day: StartDate, on.choose: StartDate?, ...input) {
  var entry: Date? = day
  var stage = Stage.at_rest
  var is_typing = false

  task show_day {
    run while @stage == :at_rest
    restart on day

    @entry = day
  }

  fn press(key: KeyEvent) {
    // These three can open the picker.
    @is_typing = not (key.key is "Enter" | " " or key.alt)
    if key.key == "Enter" { finish() }
  }

  fn note_change() {
    @stage = if @is_typing { :typed } else { :picked }
    if @stage == :picked { report() }
  }

  fn report() {
    chosen = StartDate.of(@entry else return on.choose(none))
    if chosen is none {
      toasts.show("Choose a year from 1990 to 2999.", kind: :error)
    }

    on.choose(chosen)
  }

  fn leave() {
    // It keeps the focus while someone looks at another window, such as their calendar.
    if not Window.find("#{id}", "id").any(((_, has_focus)) => has_focus) { finish() }
  }

  fn finish() {
    was_typed = @stage == :typed
    (@stage, @is_typing) = (:at_rest, false)
    if was_typed { report() }
    history.close_step()
  }

  <input
    id={id}
    type="date"
    max="2999-12-31"
    value={edit @entry}
    on.pointerdown={@is_typing = false}
    on.keydown={press(event)}
    on.change={note_change()}
    on.blur={leave()}
    ...
  />
}
