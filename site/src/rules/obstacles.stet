// The trouble that a change to the table would bring.
import ./layout { Layout }
import ./overlaps { has_overlap, overlapping_pairs }
import ./plan { Plan }
import ./tabletop { overhanging }

pub type Obstacle = table_edge | other_track

// What Checks would find in `after`, and doesn't in the plan. Track may have been added, moved, or
// taken up from a loose end.
pub fn new_obstacle(plan: Plan, after: Layout) -> Obstacle? {
  before = plan.layout
  all = after.pieces.keys()
  added = all.filter(piece => not before.pieces.has(piece))
  moved = all.filter(piece => before.pieces.get(piece) is some(was) and after.pieces[piece] != was)

  if overhanging(after, added, plan.table, plan.scale) != [] { return :table_edge }
  hanging = overhanging(after, moved, plan.table, plan.scale)
  if overhanging(before, hanging, plan.table, plan.scale) != hanging { return :table_edge }

  if moved.is_empty() {
    return if has_overlap(after, added, plan.scale, :both_ways) { :other_track } else { none }
  }

  pairs = overlapping_pairs(after, all, plan.scale).keys()
  involved = Set.of(pairs.flat_map(((a, b)) => [a, b])).keys()
  if involved.any(piece => added.has(piece)) { return :other_track }

  older = overlapping_pairs(before, involved, plan.scale)
  if pairs.all(it => older.has(it)) { none } else { :other_track }
}
