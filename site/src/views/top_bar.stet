// The page's title, and the buttons that act on the whole plan.
import icons { Icon }
import uploads
import widgets/menus
import ../rules/starter_boxes { StarterBox }
import ../state/files
import ../state/workbench
import ./help_dialog { HelpDialog }
import ./setup_dialog { SetupDialog }
import ./train_view { RunButton }

pub view TopBar() {
  var is_setting_up = false
  var shows_help = false

  <header>
    <h1><Icon name={icons.train_track}/>"Track Closer"</h1>
    <button class="ghost" disabled={not workbench.can_undo} on.click={workbench.undo()}>
      <Icon name={icons.undo_2}/><span>"Undo"</span>
    </button>
    <button class="ghost" disabled={not workbench.can_redo} on.click={workbench.redo()}>
      <Icon name={icons.redo_2}/><span>"Redo"</span>
    </button>
    <RunButton/>
    <NewMenu/>
    <uploads.FileButton
      class="ghost"
      accept=".json"
      multiple={false}
      on.files={for file in value { files.open(file) }}
    >
      <Icon name={icons.folder_open}/><span>"Open"</span>
    </uploads.FileButton>
    <button class="ghost" on.click={files.download()}>
      <Icon name={icons.download}/><span>"Save"</span>
    </button>
    <button on.click={@is_setting_up = true}>
      <Icon name={icons.ruler}/><span>"Table and box"</span>
    </button>
    <button class="ghost icon" aria-label="Help" data-tip="Help" on.click={@shows_help = true}>
      <Icon name={icons.circle_question_mark}/>
    </button>
  </header>
  if @shows_help { <HelpDialog on.close={@shows_help = false}/> }
  if @is_setting_up { <SetupDialog on.close={@is_setting_up = false}/> }
}

view NewMenu() {
  <menus.Menu class="ghost">
    view label() { <Icon name={icons.file_plus}/><span>"New"</span> }
    <menus.MenuItem on.click={files.clear_table()}>
      "Clear the table, and keep my box"
    </menus.MenuItem>
    <hr/>
    for starter in StarterBox.all {
      <menus.MenuItem on.click={files.start_from(starter)}>
        "A new box of {starter.label}: {starter.detail}"
      </menus.MenuItem>
    }
    <hr/>
    <menus.MenuItem on.click={files.show_example()}>"Show the example"</menus.MenuItem>
    if workbench.previous_plan is not none {
      <menus.MenuItem on.click={files.bring_back_previous()}>
        "Bring back the previous plan"
      </menus.MenuItem>
    }
  </menus.Menu>
}
