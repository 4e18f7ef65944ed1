// The results, beside the grid.
import ./assumptions { Assumptions }

pub view Panel() {
  <aside aria-label="Plan">
    <div class="panel-body"><Assumptions/></div>
  </aside>
}
