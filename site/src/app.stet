import icons { Icon }
import site
import widgets/dialog
import widgets/shortcuts
import widgets/toasts
import widgets/tooltips
import ./files/file_menu { FileMenu }
import ./state/history
import ./state/planning
import ./views/dialogs { OpenDialog }
import ./views/screens { ScreenTabs, ShownScreen }

const config = site.Config { base: "./" }

type Shortcut = undo | redo

const commands = [
  shortcuts.Command { id: Shortcut.undo, label: "Undo", keys: "mod+z" },
  shortcuts.Command { id: Shortcut.redo, label: "Redo", keys: "mod+shift+z" },
]

view Page() {
  var listener = shortcuts.Listener()

  fn press(key: KeyEvent) {
    match @listener.press(key, commands) else return {
      :undo => history.go_back()
      :redo => history.go_forward()
    }
  }

  <div class="app" on.keydown={press(event)}>
    <header class="top">
      <div class="name"><Icon name={icons.laptop}/>"Hand-Me-Down Chains"</div>
      if planning.is_planning {
        <span class="planning muted"><span class="spinner"></span>"Planning…"</span>
      }
      <button
        class="ghost icon"
        aria-label="Undo"
        data-tip="Undo"
        disabled={not history.can_undo}
        on.click={history.go_back()}
      >
        <Icon name={icons.undo_2}/>
      </button>
      <button
        class="ghost icon"
        aria-label="Redo"
        data-tip="Redo"
        disabled={not history.can_redo}
        on.click={history.go_forward()}
      >
        <Icon name={icons.redo_2}/>
      </button>
      <FileMenu/>
      <ScreenTabs/>
    </header>
    <main aria-busy={planning.is_planning}><ShownScreen/></main>
    <OpenDialog/>
    <dialog.ConfirmDialog/>
    <toasts.ToastList/>
    <tooltips.Tooltips/>
  </div>
}
