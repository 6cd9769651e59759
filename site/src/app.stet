// A planner for a tabletop railway, which finds the spare pieces that will close a loop.
import widgets/toasts
import widgets/tooltips
import ./rules/building
import ./rules/closures
import ./rules/layout { Layout }
import ./rules/mirror
import ./rules/swap_runs
import ./state/commands
import ./state/swap_search
import ./views/box_tray { BoxTray }
import ./views/piece_tools { PieceTools }
import ./views/side_panel { SidePanel }
import ./views/table { TableView }
import ./views/top_bar { TopBar }

// The page has no other way to join two ends. The first two of these put the ends together, and the
// others claim that they already meet within the tolerance.
claim never uses Layout.join except [
  building.attach,
  building.snap,
  building.join_meeting_ends,
  closures.join_up,
]

// Only mirroring moves a joint to a piece's other end, and it turns that piece round as well.
claim never uses Layout.reverse_joints except [mirror.mirror]

// Looking for a swap's runs can take minutes, so it's never done on the page's own thread.
claim never uses swap_runs.clear_runs except [swap_search.advance_in_worker]

view Page() {
  <div class="planner" on.keydown={commands.press(event)}>
    <TopBar/>
    <main><PieceTools/><TableView/></main>
    <BoxTray/>
    <aside><SidePanel/></aside>
    <toasts.ToastList/>
    <tooltips.Tooltips/>
  </div>
}
