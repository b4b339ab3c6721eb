// The tabs beside the towers.
import widgets/tabs
import ../session { Finding }
import ./complaints { Complaints }
import ./inspector { Inspector }
import ./report { Report }

pub view Findings() {
  <tabs.Tabs
    id="findings"
    aria-label="Findings"
    items={Finding.all}
    selected={session.finding}
    on.select={session.show(value)}
  >
    view label(tab) { {tab.label} }
  </tabs.Tabs>
  <tabs.Panel id="findings">
    match session.finding {
      :reasoning => <Inspector/>
      :waits => <Report/>
      :complaints => <Complaints/>
    }
  </tabs.Panel>
}
