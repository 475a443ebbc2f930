import widgets/tabs
import ./changes { Changes }
import ./finder { Finder }

table Tab | label: Str {
  finder  | "Find a birth"
  changes | "Splits and transfers"
}

pub view Sidebar() {
  var selected = Tab.finder

  <aside>
    <tabs.Tabs
      id="sidebar"
      aria-label="Panels"
      items={Tab.all}
      selected={@selected}
      on.select={@selected = value}
    >
      view label(tab) { {tab.label} }
    </tabs.Tabs>
    <tabs.Panel id="sidebar" class="panel">
      match @selected {
        :finder => <Finder/>
        :changes => <Changes/>
      }
    </tabs.Panel>
  </aside>
}
