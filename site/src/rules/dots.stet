// The dots that stand for loose ends, and which of them a click is for.
import ./geometry { Point, distance, pose }
import ./layout { End, Layout }

// A pointer lands on a whole pixel, so it can't tell apart dots that are closer than this.
const coinciding_pixels = 1.5

pub data Dot { end: End, at: Point }

// Where a pointer is on the table, and how many millimeters a pixel covers.
pub data Aim { at: Point, pixel: F64 }

// Each sits back on its own piece, so that two ends which nearly touch can both be seen.
pub fn dots_of(layout: Layout, setback: F64) -> List<Dot> {
  layout.loose_ends().map(end => {
    Dot { end, at: layout.end_pose(end).then(pose(-setback, 0.0, 0.0)).at }
  })
}

// The end whose dot is nearest, and then any others whose dots coincide with that one.
pub fn Aim.ends(self, dots: [Dot]) -> List<End> {
  nearest = dots.min_by(dot => distance(dot.at, @at)) else return []
  others = dots.filter(dot => {
    dot.end != nearest.end and distance(dot.at, nearest.at) < coinciding_pixels * @pixel
  })

  [nearest.end] + others.map(dot => dot.end)
}

// What's chosen after a click on the dots of `ends`. Each click takes the next of them, and lets
// them go if they're all chosen. A third end starts a new pair.
pub fn after_click(chosen: [End], ends: [End]) -> List<End> {
  // No end is chosen without being clicked, and a click on one dot always changes its end.
  claim every end in result { chosen.has(end) or ends.has(end) }
  claim if chosen.size <= 2 { result.size <= 2 }
  claim if ends is [only] { result.has(only) != chosen.has(only) }

  start = ends.find_where(end => end == chosen.last()) else 0
  next = (ends[start..] + ends[..start]).first_where(end => not chosen.has(end))
    else return chosen.filter(end => not ends.has(end))
  if chosen is [first] { [first, next] } else { [next] }
}
