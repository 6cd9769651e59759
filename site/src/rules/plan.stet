// Everything that the owner has entered. This is what's saved, and what Undo brings back.
import json { Json }
import ./building { Step, attach, join_meeting_ends, uses_of }
import ./cars { Car }
import ./fit { Tolerance }
import ./geometry { origin, pose }
import ./layout { End, KindId, Layout }
import ./overlaps { has_overlap }
import ./sections { all_sections, center_of, slide, tighten }
import ./tabletop { Scale, Side, Tabletop }

pub data Plan { table: Tabletop, scale: Scale, tolerance: Tolerance, car: Car, layout: Layout }
pub Plan is Json

// Joins a piece from the box to a loose end, and to whatever else it meets. Returns its far end.
pub fn Plan.extend(edit self, end: End, step: Step) -> End? {
  claim before join_meeting_ends(_, _, limit) { limit == old @tolerance }
  claim if result is none {
    identical(self, old self)
  } else {
    every kind: KindId {
      @layout.spare(kind) == old @layout.spare(kind) - uses_of(kind, [step])
    }
  }

  tip = try attach(edit @layout, end, step)
  join_meeting_ends(edit @layout, [tip.piece], @tolerance)
  tip
}

// Puts a piece down by itself, in the first clear place from the back of the table. Returns its far
// end.
pub fn Plan.start_line(edit self, step: Step) -> End? {
  piece = try @layout.place(step.kind, origin)
  for row in 2..15 {
    start = pose(F64(@table.width) * 0.4, F64(@table.depth) * F64(row) / 16.0, 0.0)
    @layout.set_pose(piece, @layout.kind_of(piece).shape.pose_against(step.route.from, start))
    if not has_overlap(@layout, [piece], @scale, :both_ways) { break }
  }

  End { piece, port: step.route.to }
}

pub fn Plan.resize(edit self, width: Side, depth: Side) {
  @table = Tabletop { width, depth }
  @bring_track_within_reach()
}

// If no piece of a section has its middle on the table, the section slides until the nearest middle
// is at the edge.
fn Plan.bring_track_within_reach(edit self) {
  for section in all_sections(@layout) {
    middles = section.pieces().map(piece => center_of(@layout, [piece]))
    offset = middles.map(middle => @table.nearest_to(middle) - middle).min_by(it => it.length())
      else panic("a section is never empty")
    if offset.length() > 0.0 { slide(edit @layout, section.pieces(), offset) }
  }
}

// Reads a file that may have been edited by hand. It's none if the file breaks a rule, or has
// numbers too large to work with. Any joints that it leaves open are pushed home.
pub fn read_plan(text: Str) -> Plan? {
  var plan = try json.try_decode<Plan>(text)
  if not plan.layout.has_ids_to_spare() { return none }
  for _, piece in plan.layout.pieces {
    if piece.pose.at.max_abs_component() > 1e7 or piece.pose.heading.abs() > 360.0 { return none }
  }

  tighten(edit plan.layout)

  // A file may have track far off its table, where it couldn't be seen or dragged.
  plan.bring_track_within_reach()
  plan
}
