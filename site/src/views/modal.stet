import icons { Icon }
import widgets/dialog
import ./dialogs

pub view Modal(title: Str, children: view()) {
  <dialog.Dialog class="modal" aria-label={title} on.close={dialogs.close()}>
    <div class="stack">
      <div class="heading">
        <h2>{title}</h2>
        <button class="ghost icon" aria-label="Close" on.click={dialogs.close()}>
          <Icon name={icons.x}/>
        </button>
      </div>
      children()
    </div>
  </dialog.Dialog>
}
