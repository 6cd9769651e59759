// Turns lanes into the text of SVG paths.
import ../rules/geometry { Lane, Point, Pose, pose }
import ../rules/tabletop { Scale }

fn pair(spot: Point) -> Text { "{spot.x.round_to(2)} {spot.y.round_to(2)}" }

pub fn transform(place: Pose) -> Text {
  "translate({pair(place.at)}) rotate({place.heading.round_to(3)})"
}

fn beside(lane: Lane, along: F64, offset: F64) -> Text {
  pair(lane.pose_at(along).then(pose(0.0, offset, 0.0)).at)
}

// The line that runs `offset` to the right of a lane.
fn parallel(lane: Lane, offset: F64) -> Text {
  (start, finish) = (beside(lane, 0.0, offset), beside(lane, lane.length, offset))
  if lane.bend == 0.0 { return "M{start}L{finish}" }

  radius = (1.0 / lane.bend - offset).abs().round_to(2)
  "M{start}A{radius} {radius} 0 0 {if lane.bend > 0.0 { 1 } else { 0 }} {finish}"
}

pub fn center_lines(lanes: [Lane]) -> Text { lanes.map(lane => parallel(lane, 0.0)).join("") }

pub fn rails(lanes: [Lane], scale: Scale) -> Text {
  half = scale.gauge / 2.0
  lanes.map(lane => parallel(lane, -half) + parallel(lane, half)).join("")
}

// Each point is a line with no length, which a round cap draws as a dot.
pub fn dots(spots: [Point]) -> Text { spots.map(spot => "M{pair(spot)}h0").join("") }

fn across(lane: Lane, along: F64, length: F64) -> Text {
  "M{beside(lane, along, -length / 2.0)}L{beside(lane, along, length / 2.0)}"
}

pub fn sleepers(lanes: [Lane], scale: Scale) -> Text {
  lanes
    .flat_map(lane => lane.stations(scale.gauge * 0.8).map(along => across(lane, along, scale.bed)))
    .join("")
}

// A line across each end, to show where one piece stops and the next begins.
pub fn end_marks(lanes: [Lane], length: F64) -> Text {
  lanes.map(lane => across(lane, 0.0, length) + across(lane, lane.length, length)).join("")
}

const left_turn = Lane { start: pose(0.0, 0.0, 0.0), length: 157.07963267948966, bend: -0.01 }

expect center_lines([left_turn]) == "M0 0A100 100 0 0 0 100 -100"

expect rails([left_turn], :n)
  == "M0 -4.5A95.5 95.5 0 0 0 95.5 -100M0 4.5A104.5 104.5 0 0 0 104.5 -100"
