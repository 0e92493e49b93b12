import icons { Icon }
import ../state/planning

// These wait while a new plan is being made, so that an outdated one isn't handed round.
pub view ExportButtons(can_download: Bool, can_print: Bool, on.download) {
  <button disabled={not can_download or planning.is_planning} on.click={on.download()}>
    <Icon name={icons.download}/>"Download CSV"
  </button>
  <button disabled={not can_print or planning.is_planning} on.click={Window.print()}>
    <Icon name={icons.printer}/>"Print"
  </button>
}
