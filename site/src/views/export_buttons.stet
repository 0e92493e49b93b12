import icons { Icon }
import ../state

// These wait while a new plan is being made, so that an outdated one isn't handed round.
pub view ExportButtons(is_empty: Bool, on.download) {
  is_off = is_empty or state.is_planning

  <button disabled={is_off} on.click={on.download()}>
    <Icon name={icons.download}/>"Download CSV"
  </button>
  <button disabled={is_off} on.click={Window.print()}><Icon name={icons.printer}/>"Print"</button>
}
