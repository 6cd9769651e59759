// Where the owner enters the size of the table and the pieces that they own.
import fields
import icons { Icon }
import extra/data_table
import widgets/dialog
import widgets/toasts
import ../rules/layout { KindId, Quantity }
import ../state/workbench
import ./measure { Measure }
import ./new_kind { NewKindForm }
import ./wording

data Row { id: KindId, name: Text, size: Text, owned: Quantity, laid: Int, spare: Int }
pub Row is fields.Fields

live rows = workbench.layout.kinds.map((id, kind) => Row {
  id,
  name: kind.name,
  size: wording.full_size(kind.shape),
  owned: kind.owned,
  laid: workbench.layout.laid(id),
  spare: workbench.layout.spare(id),
})

pub view SetupDialog(on.close) {
  <dialog.Dialog class="setup" aria-label="Table and box" on.close={on.close()}>
    <div class="stack">
      <div class="row">
        <h2>"Table and box"</h2>
        <button class="primary end" on.click={on.close()}>"Done"</button>
      </div>
      <TableFields/>
      <Inventory/>
      <NewKindForm/>
    </div>
  </dialog.Dialog>
}

view TableFields() {
  <div class="measures">
    <Measure label="Table width" unit="mm">
      <input
        inputmode="numeric"
        value={workbench.plan.table.width}
        on.change={workbench.change(plan => plan.resize(value, plan.table.depth))}
      />
    </Measure>
    <Measure label="Table depth" unit="mm">
      <input
        inputmode="numeric"
        value={workbench.plan.table.depth}
        on.change={workbench.change(plan => plan.resize(plan.table.width, value))}
      />
    </Measure>
    <label>
      "Gauge"
      <select value={workbench.plan.scale} on.change={workbench.change(plan => plan.scale = value)}>
        <option value="ho">"HO or OO"</option>
        <option value="n">"N"</option>
      </select>
    </label>
  </div>
}

fn set_owned(row: Row, owned: Quantity) {
  var is_accepted = false
  workbench.change(plan => is_accepted = plan.layout.set_owned(row.id, owned))
  if not is_accepted {
    toasts.show(
      "The table has {row.laid} of {row.name}. Put some back before you own fewer.",
      kind: :error,
    )
  }
}

view Inventory() {
  live columns = [
    data_table.column("name", "Piece", width: 120),
    data_table.column("size", "Size", width: 330),
    data_table.column("owned", "Owned", sortable: false, width: 96, numeric: true),
    data_table.column("laid", "Laid", width: 70, numeric: true),
    data_table.column("spare", "In box", sortable: false, width: 70, numeric: true),
    data_table.actions_column("Remove"),
  ]
  live inventory = data_table.table(@rows, row => "{row.id}", @columns, is_paged: false)

  <data_table.Table
    table={@inventory}
    label="Pieces that you own"
    empty="You haven't entered any pieces yet."
    class="inventory"
  >
    view cell(row, field) {
      match field {
        "owned" => <input
          class="owned"
          type="number"
          aria-label="{row.name} owned"
          value={row.owned}
          on.change={set_owned(row, value)}
        />
        "actions" => <RemoveButton row={row}/>
        else => "{@inventory.cell_text(row, field)}"
      }
    }
  </data_table.Table>
}

view RemoveButton(row: Row) {
  <button
    class="ghost icon small"
    aria-label="Remove {row.name}"
    disabled={row.laid > 0}
    on.click={workbench.change(plan => plan.layout.remove_kind(row.id))}
  >
    <Icon name={icons.trash_2}/>
  </button>
}
