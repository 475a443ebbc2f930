import widgets/tabs
import ../state/searches
import ./changes { Changes }
import ./finder { Finder }

type Tab = finder | changes

pub view Sidebar() {
  var selected = Tab.finder

  <aside>
    <tabs.Tabs
      id="sidebar"
      aria-label="Panels"
      items={Tab.all}
      selected={@selected}
      on.select={@selected = value}
    >
      view label(tab) {
        if tab == :finder { "Find a {searches.sought.name}" } else { "Splits and transfers" }
      }
    </tabs.Tabs>
    <tabs.Panel id="sidebar" class="panel">
      match @selected {
        :finder => <Finder/>
        :changes => <Changes/>
      }
    </tabs.Panel>
  </aside>
}
