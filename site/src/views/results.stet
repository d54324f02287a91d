// What the plan leads to, in tabs under the calendar.
import widgets/tabs
import ./about { About }
import ./children { Children }
import ./findings_list { FindingsList }
import ./packing_list { PackingList }

table Tab  | label: Str {
  findings | "Biggest delays"
  children | "Follow the children"
  packing  | "Packing list"
  about    | "How it works"
}

pub view Results() {
  var open = Tab.findings

  <section class="sheet results" aria-label="Results">
    <tabs.Tabs
      id="results"
      aria-label="Results"
      items={Tab.all}
      selected={@open}
      on.select={@open = value}
    >
      view label(tab) { {tab.label} }
    </tabs.Tabs>
    <tabs.Panel id="results">
      match @open {
        :findings => <FindingsList/>
        :children => <Children/>
        :packing => <PackingList/>
        :about => <About/>
      }
    </tabs.Panel>
  </section>
}
