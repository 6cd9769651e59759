// A planner for a tabletop railway, which finds the spare pieces that will close a loop.
import widgets/toasts
import widgets/tooltips
import ./state/commands
import ./views/box_tray { BoxTray }
import ./views/piece_tools { PieceTools }
import ./views/side_panel { SidePanel }
import ./views/table { TableView }
import ./views/top_bar { TopBar }

view Page() {
  <div class="planner" on.keydown={commands.press(event)}>
    <TopBar/>
    <main><PieceTools/><TableView/></main>
    <BoxTray/>
    <aside><SidePanel/></aside>
    <toasts.ToastList/>
    <tooltips.Tooltips/>
  </div>
}
