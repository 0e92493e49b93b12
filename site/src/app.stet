import icons { Icon }
import site
import widgets/shortcuts
import widgets/toasts
import widgets/tooltips
import ./state
import ./views/chain_list { ChainList }
import ./views/decisions { Decisions, UnkeptPromises }
import ./views/dialogs { OpenDialog }
import ./views/summary { Summary }
import ./views/waiting { WaitingList }

const config = site.Config { base: "./" }

type Shortcut = undo | redo

const commands = [
  shortcuts.Command { id: Shortcut.undo, label: "Undo", keys: "mod+z" },
  shortcuts.Command { id: Shortcut.redo, label: "Redo", keys: "mod+shift+z" },
]

view Page() {
  var listener = shortcuts.Listener()

  fn press(key: KeyEvent) {
    match @listener.press(key, commands) else return {
      :undo => state.go_back()
      :redo => state.go_forward()
    }
  }

  <div class="app" on.keydown={press(event)}>
    <header class="top">
      <div class="name"><Icon name={icons.laptop}/>"Hand-Me-Down Chains"</div>
      <button
        class="ghost icon"
        aria-label="Undo"
        data-tip="Undo"
        disabled={not state.can_undo}
        on.click={state.go_back()}
      >
        <Icon name={icons.undo_2}/>
      </button>
      <button
        class="ghost icon"
        aria-label="Redo"
        data-tip="Redo"
        disabled={not state.can_redo}
        on.click={state.go_forward()}
      >
        <Icon name={icons.redo_2}/>
      </button>
    </header>
    <main class="screen" aria-busy={state.is_planning}>
      if state.answer is :ready(proposal) {
        <UnkeptPromises plan={proposal.plan}/>
        <Summary plan={proposal.plan} helped_without_chains={proposal.helped_without_chains}/>
        <Decisions/>
        <ChainList plan={proposal.plan}/>
        <WaitingList plan={proposal.plan}/>
      }
    </main>
    <OpenDialog/>
    <toasts.ToastList/>
    <tooltips.Tooltips/>
  </div>
}
