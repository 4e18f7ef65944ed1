// The controls above the grid.
import icons { Icon }
import ../state/workspace

pub view Toolbar() {
  <div class="toolbar">
    <OrderSwitch/>
  </div>
}

view OrderSwitch() {
  live listed = workspace.listed_marks.count(mark => mark.is_backward())

  <div class="segmented" role="group" aria-label="Order of the grid">
    <button
      id="as-listed"
      aria-pressed={not workspace.is_untangled}
      on.click={workspace.show_untangled(false)}
    >
      <Icon name={icons.list}/>"As listed" <small>"{@listed} backward"</small>
    </button>
    <button
      id="untangled"
      aria-pressed={workspace.is_untangled}
      on.click={workspace.show_untangled(true)}
    >
      <Icon name={icons.wand_sparkles}/>
      "Untangled"
      <small>"{workspace.plan.assumptions.size} backward"</small>
    </button>
  </div>
}
