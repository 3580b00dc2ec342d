import widgets/tabs
import ../state/checks
import ../state/studio { Panel }
import ./check_list { CheckList }
import ./inspector { Inspector }
import ./scales { Scales }

pub view Sidebar() {
  <section class="panel sidebar" aria-label="Tools">
    <tabs.Tabs
      id="tools"
      aria-label="Tools"
      items={Panel.all}
      selected={studio.panel}
      on.select={studio.show(value)}
    >
      view label(panel) {
        {panel.label}
        if panel == :checks and not checks.found.is_empty() {
          " " <span class="badge danger">"{checks.found.size}"</span>
        }
      }
    </tabs.Tabs>
    <tabs.Panel id="tools">
      match studio.panel {
        :passage => <Inspector/>
        :scales => <Scales/>
        :checks => <CheckList/>
      }
    </tabs.Panel>
  </section>
}
