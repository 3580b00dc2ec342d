import widgets/tabs
import ../state/studio { Panel }
import ./inspector { Inspector }
import ./scales { Scales }

pub view Sidebar() {
  <section class="panel sidebar" aria-label="Tools">
    <tabs.Tabs
      id="tools"
      aria-label="Tools"
      items={Panel.all}
      selected={studio.panel}
      on.select={studio.show(value)}
    >
      view label(panel) { {panel.label} }
    </tabs.Tabs>
    <tabs.Panel id="tools">
      match studio.panel {
        :passage => <Inspector/>
        :scales => <Scales/>
      }
    </tabs.Panel>
  </section>
}
