// How the page puts pieces and measurements into words.
import ../rules/geometry { Lane }
import ../rules/layout { Kind }
import ../rules/shapes { Arc, Route, Shape }

// The first chosen end is A, and the second is B.
pub fn letter(position: Int) -> Text {
  if position == 0 { "A" } else { "B" }
}

pub fn meters(lanes: [Lane]) -> Text { "{(lanes.sum(lane => lane.length) / 1000.0).to_fixed(2)} m" }

fn arc_size(arc: Arc) -> Text { "r {arc.radius.round_to(2)} mm, {arc.sweep.round_to(2)}°" }

pub fn full_size(shape: Shape) -> Text {
  match shape {
    :straight(length) => "Straight, {length.round_to(2)} mm"
    :curve(arc) => "Curve, {arc_size(arc)}"
    :switch(:left, length, arc) => "Left switch, {length.round_to(2)} mm, {arc_size(arc)}"
    :switch(:right, length, arc) => "Right switch, {length.round_to(2)} mm, {arc_size(arc)}"
  }
}

pub fn short_size(shape: Shape) -> Text {
  match shape {
    :straight(length) => "{length.round_to(1)} mm"
    :curve(arc) => "r {arc.radius.round()} · {arc.sweep.round_to(2)}°"
    :switch(_, _, arc) => "{arc.sweep.round_to(2)}° switch"
  }
}

// Names one way of laying a piece.
pub fn way(kind: Kind, route: Route) -> Text {
  manner = match (kind.shape, route.from, route.to) {
    (:straight(_), _, _) => ""
    (:curve(_), :entry, _) => " to the right"
    (:curve(_), _, _) => " to the left"
    (_, :entry, :exit) => " switch, going straight on"
    (_, :entry, _) => " switch, taking its branch"
    (_, :exit, _) => " switch, from its straight leg"
    (_, :branch, _) => " switch, from its branch"
  }

  "{kind.name}{manner}"
}
