// What the page has found out about the plan.
import ../rules/clearance { find_scrapes }
import ../rules/layout { PieceId }
import ../rules/loops { find_loops }
import ../rules/overlaps { find_overlaps }
import ../rules/tabletop
import ./workbench

// The pieces of the finding that the pointer or the focus is on.
pub var highlighted: List<PieceId> = []

live plan = workbench.plan
live pieces = @plan.layout.pieces.keys()

pub live all_loops = find_loops(@plan.layout, @plan.tolerance)
pub live scrapes = find_scrapes(@plan.layout, @plan.car)
pub live overhanging = tabletop.overhanging(@plan.layout, @pieces, @plan.table, @plan.scale)
pub live overlaps = find_overlaps(@plan.layout, @plan.scale)

live closed_count = @all_loops.count(ring => ring.is_closed)

pub live problem_count =
  @all_loops.size - @closed_count + @scrapes.size + @overlaps.size + min(1, @overhanging.size)

// A finding that vanishes from under the pointer never hears it leave.
task clear_highlight {
  restart on @plan

  @highlighted = []
}

pub fn highlight(pieces: [PieceId]) { @highlighted = pieces }
