// The tabs beside the towers.
import widgets/tabs
import ../state/inspection { Finding }
import ./complaints { Complaints }
import ./inspector { Inspector }
import ./report { Report }

pub view Findings() {
  <tabs.Tabs
    id="findings"
    aria-label="Findings"
    items={Finding.all}
    selected={inspection.finding}
    on.select={inspection.show(value)}
  >
    view label(tab) { {tab.label} }
  </tabs.Tabs>
  <tabs.Panel id="findings">
    match inspection.finding {
      :reasoning => <Inspector/>
      :waits => <Report/>
      :complaints => <Complaints/>
    }
  </tabs.Panel>
}
