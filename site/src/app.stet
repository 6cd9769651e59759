// A planner for a tabletop railway, which finds the spare pieces that will close a loop.
import icons { Icon }
import widgets/toasts
import widgets/tooltips
import ./state/workbench
import ./views/box_tray { BoxTray }
import ./views/piece_tools { PieceTools }
import ./views/side_panel { SidePanel }
import ./views/table { TableView }

view Page() {
  <div class="planner">
    <header>
      <h1><Icon name={icons.train_track}/>"Track Closer"</h1>
      <button class="ghost" disabled={not workbench.can_undo} on.click={workbench.undo()}>
        <Icon name={icons.undo_2}/>"Undo"
      </button>
      <button class="ghost" disabled={not workbench.can_redo} on.click={workbench.redo()}>
        <Icon name={icons.redo_2}/>"Redo"
      </button>
    </header>
    <main><PieceTools/><TableView/></main>
    <BoxTray/>
    <aside><SidePanel/></aside>
    <toasts.ToastList/>
    <tooltips.Tooltips/>
  </div>
}
