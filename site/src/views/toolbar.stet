// The controls above the grid.
import icons { Icon }
import ../rules/project { Strength }
import ../state/grid
import ../state/painting
import ../state/workspace

pub view Toolbar() {
  <div class="toolbar">
    <Brushes/>
    <OrderSwitch/>
  </div>
}

view Brushes() {
  <div class="segmented" role="group" aria-label="Brush">
    for strength in Strength.all {
      <button aria-pressed={painting.brush == strength} on.click={painting.choose_brush(strength)}>
        <i class="dot {strength.name}"></i>{strength.label}
      </button>
    }
    <button aria-pressed={painting.brush is none} on.click={painting.choose_brush(none)}>
      <Icon name={icons.eraser}/>"Erase"
    </button>
  </div>
}

view OrderSwitch() {
  live listed = grid.listed_marks.count(mark => mark.is_backward())

  <div class="segmented" role="group" aria-label="Order of the grid">
    <button
      id="as-listed"
      aria-pressed={not grid.is_untangled}
      on.click={grid.show_untangled(false)}
    >
      <Icon name={icons.list}/>"As listed" <small>"{@listed} backward"</small>
    </button>
    <button id="untangled" aria-pressed={grid.is_untangled} on.click={grid.show_untangled(true)}>
      <Icon name={icons.wand_sparkles}/>
      "Untangled"
      <small>"{workspace.plan.assumptions.size} backward"</small>
    </button>
  </div>
}
