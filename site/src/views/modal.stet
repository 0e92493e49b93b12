import icons { Icon }
import widgets/dialog
import ./dialogs

pub view Modal(title: Str, children: view()) {
  <dialog.Dialog class="modal" aria-label={title} on.close={dialogs.close()}>
    <div class="stack">
      <div class="heading">
        <h2>{title}</h2>
        <button class="ghost icon" aria-label="Close" on.click={dialogs.close()}>
          <Icon name={icons.x}/>
        </button>
      </div>
      children()
    </div>
  </dialog.Dialog>
}

// A click outside doesn't close this one, so that a half-filled form isn't lost by accident.
pub view FormModal(title: Str, children: view()) {
  <dialog.AlertDialog class="modal" aria-label={title} on.close={dialogs.close()}>
    <div class="stack">
      <h2>{title}</h2>
      children()
    </div>
  </dialog.AlertDialog>
}
