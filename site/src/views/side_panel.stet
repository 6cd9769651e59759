// The tabs beside the table.
import widgets/tabs
import ../state/checks
import ../state/workbench
import ./checks_panel { ChecksPanel }
import ./gap_panel { GapPanel }

type Tab = gap | checks

pub view SidePanel() {
  var open = Tab.gap

  task show_suggestions {
    restart on workbench.chosen

    if workbench.chosen.size == 2 { @open = :gap }
  }

  <tabs.Tabs
    id="panels"
    aria-label="Panels"
    items={Tab.all}
    selected={@open}
    on.select={@open = value}
  >
    view label(tab) {
      match tab {
        :gap => "Close a gap"
        :checks => {
          "Checks "
          if checks.problem_count > 0 { <span class="badge danger">{checks.problem_count}</span> }
        }
      }
    }
  </tabs.Tabs>
  <tabs.Panel id="panels">
    match @open {
      :gap => <GapPanel/>
      :checks => <ChecksPanel/>
    }
  </tabs.Panel>
}
