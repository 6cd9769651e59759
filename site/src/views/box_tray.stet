// The box, with a button for each way of laying each piece.
import ../rules/building { Step }
import ../rules/geometry { average, pose }
import ../rules/layout { Kind, KindId }
import ../rules/shapes { Arc, Route, Shape }
import ../state/workbench
import ./paths
import ./wording

pub view BoxTray() {
  <section class="tray" aria-label="Your box">
    <header>
      <h2>"Your box"</h2>
      <p class="muted">
        if workbench.layout.kinds.is_empty() {
          "It's empty. Enter the pieces that you own under “Table and box”."
        } else if workbench.chosen.is_empty() {
          "Click a piece to start a new line, or first choose a loose end to add to."
        } else {
          "Click a piece to snap it onto end {wording.letter(workbench.chosen.size - 1)}."
        }
      </p>
    </header>
    <ul>
      for id, kind in workbench.layout.kinds key id {
        <Compartment id={id} kind={kind} spare={workbench.layout.spare(id)}/>
      }
    </ul>
  </section>
}

view Compartment(id: KindId, kind: Kind, spare: Int) {
  <li class="compartment" class.used-up={spare == 0}>
    <div class="label"><strong>{kind.name}</strong><span class="spare">"×{spare}"</span></div>
    <div class="ways">
      for i, route in kind.shape.routes() key i {
        label = "Add {wording.way(kind, route)}"
        <button
          aria-label={label}
          data-tip={label}
          disabled={spare == 0}
          on.click={workbench.add_piece(Step { kind: id, route })}
        >
          <WayPicture shape={emphasized(kind.shape)} route={route}/>
        </button>
      }
    </div>
    <small>{wording.short_size(kind.shape)}</small>
  </li>
}

// A slight bend wouldn't show in so small a picture, so it's drawn sharper at the same length.
fn emphasized(shape: Shape) -> Shape {
  match shape {
    :straight(_) => shape
    :curve(arc) => :curve(sharper(arc))
    :switch(hand, length, arc) => :switch(hand, length, sharper(arc))
  }
}

fn sharper(arc: Arc) -> Arc {
  sweep = min(arc.sweep * 0.6 + 28.0, 90.0)
  Arc { radius: (arc.radius * arc.sweep / sweep).clamp(50.0, 10_000.0), sweep }
}

// The piece as it leaves an end at the bottom of the picture. The dot is where the line goes on.
view WayPicture(shape: Shape, route: Route) {
  live base = shape.pose_against(route.from, pose(0.0, 0.0, -90.0))
  live lanes = shape.lanes().map(lane => lane.placed(@base))
  live center = average(@lanes.flat_map(lane => [lane.start.at, lane.finish().at]))
  live size =
    1.25 * max(@lanes.map(lane => lane.length).max() else 0.0, 13.0 * workbench.plan.scale.gauge)
  live tip = @base.then(shape.port_pose(route.to)).at

  <svg
    viewBox="{@center.x - @size * 0.3} {@center.y - @size / 2.0} {@size * 0.6} {@size}"
    aria-hidden="true"
  >
    <path class="other-leg" d={paths.center_lines(@lanes)}/>
    if shape.lane_along(route) is some(lane) {
      <path d={paths.center_lines([lane.placed(@base)])}/>
    }
    <circle cx={@tip.x} cy={@tip.y} r={@size * 0.065}/>
  </svg>
}
