// The buttons for the selected piece and its section.
import icons { Icon }
import ../state/handling { turn_step }
import ../state/workbench

pub view PieceTools() {
  <div class="piece-tools">
    if workbench.selected is some(piece) {
      is_alone = handling.section.size == 1
      <div class="group">
        <strong>{workbench.layout.kind_of(piece).name}</strong>
        <button
          class="small icon"
          aria-label="Turn left"
          data-tip="Turn the section {turn_step}° left"
          on.click={handling.turn_section(-turn_step)}
        >
          <Icon name={icons.rotate_ccw}/>
        </button>
        <button
          class="small icon"
          aria-label="Turn right"
          data-tip="Turn the section {turn_step}° right"
          on.click={handling.turn_section(turn_step)}
        >
          <Icon name={icons.rotate_cw}/>
        </button>
        <button
          class="small"
          data-tip="Mirror the section, left for right"
          on.click={handling.mirror_section()}
        >
          <Icon name={icons.flip_vertical_2}/>"Mirror"
        </button>
        <button class="small" disabled={is_alone} on.click={handling.uncouple_piece()}>
          <Icon name={icons.unlink}/>"Uncouple"
        </button>
      </div>
      <div class="group">
        <button class="small" on.click={handling.put_back_piece()}>
          <Icon name={icons.package_open}/>"Put back"
        </button>
        if workbench.layout.kind_of(piece).shape is not :switch(..) {
          is_kept = workbench.layout.pieces[piece].is_kept
          <button
            class="small"
            aria-pressed={is_kept}
            data-tip="No swap takes up a kept piece"
            on.click={handling.toggle_kept()}
          >
            <Icon name={if is_kept { icons.lock } else { icons.lock_open }}/>"Keep this piece"
          </button>
        }
        if not is_alone {
          <button class="small" on.click={handling.put_back_section()}>
            "Put back all {handling.section.size}"
          </button>
        }
      </div>
    } else if workbench.layout.pieces.is_empty() {
      <span class="muted">"The table is bare. Pick a first piece from your box."</span>
    } else {
      <span class="muted">
        "Drag track to move its whole section. Click a piece to turn it or put it back."
      </span>
    }
  </div>
}
