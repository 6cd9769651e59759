// The page's title, and the buttons that act on the whole plan.
import icons { Icon }
import ../state/workbench
import ./setup_dialog { SetupDialog }

pub view TopBar() {
  var is_setting_up = false

  <header>
    <h1><Icon name={icons.train_track}/>"Track Closer"</h1>
    <button class="ghost" disabled={not workbench.can_undo} on.click={workbench.undo()}>
      <Icon name={icons.undo_2}/><span>"Undo"</span>
    </button>
    <button class="ghost" disabled={not workbench.can_redo} on.click={workbench.redo()}>
      <Icon name={icons.redo_2}/><span>"Redo"</span>
    </button>
    <button on.click={@is_setting_up = true}>
      <Icon name={icons.ruler}/><span>"Table and box"</span>
    </button>
  </header>
  if @is_setting_up { <SetupDialog on.close={@is_setting_up = false}/> }
}
