// The tabs beside the grid.
import widgets/tabs
import ../state/panel_tabs { Tab }
import ./assumptions { Assumptions }
import ./tasks { Tasks }
import ./timeline { Timeline }
import ./work_order { WorkOrder }

pub view Panel() {
  <aside aria-label="Plan">
    <tabs.Tabs
      id="plan"
      class="panel-tabs"
      aria-label="Plan"
      items={Tab.all}
      selected={panel_tabs.current}
      on.select={panel_tabs.open(value)}
    >
      view label(tab) { {tab.label} }
    </tabs.Tabs>
    <tabs.Panel id="plan" class="panel-body" key={panel_tabs.current}>
      match panel_tabs.current {
        :assumptions => <Assumptions/>
        :work_order => <WorkOrder/>
        :schedule => <Timeline/>
        :tasks => <Tasks/>
      }
    </tabs.Panel>
  </aside>
}
