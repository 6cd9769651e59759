// Closes a gap that no spare pieces will, by taking up some of the track beside it first.
import ./building { take_up }
import ./chains { Chains }
import ./closures { Closure, clear_runs }
import ./fit { Tolerance }
import ./layout { End, Layout, PieceId }
import ./obstacles { new_obstacle }
import ./plan { Plan }

// The pieces that go are nearest the gap first. The closure joins the ends that they leave loose.
pub data Swap { at_a: List<PieceId>, at_b: List<PieceId>, closure: Closure }

const most_taken_up = 3
const most_listed = 4

pub fn Swap.taken(self) -> List<PieceId> { @at_a + @at_b }

// The best of the clear swaps that take up the fewest pieces.
pub fn find_swaps(plan: Plan, a: End, b: End) -> List<Swap> {
  (from_a, from_b) = (way_back(plan.layout, a), way_back(plan.layout, b))
  for count in 1..=most_taken_up {
    var found = List<Swap>()
    for at_a in 0..=count {
      at_b = count - at_a
      if at_a < from_a.size and at_b < from_b.size {
        found += swaps_along(plan, from_a[..=at_a], from_b[..=at_b])
      }
    }

    found.sort_by(it => (it.closure.steps.size, it.closure.merit(plan.layout), it.at_b.size))
    found.truncate(most_listed)
    if not found.is_empty() { return found }
  }

  []
}

// A loose end, and then the one that each piece would leave as it was taken up.
fn way_back(layout: Layout, start: End) -> List<End> {
  var ends: List<End> = [start]
  for at in 0..most_taken_up {
    End { piece, port } = ends[at]
    if layout.kind_of(piece).shape is :switch(..) or layout.pieces[piece].is_kept { break }
    other_end = End { piece, port: if port == :entry { :exit } else { :entry } }
    ends.push(layout.partners.get(other_end) else break)
  }

  ends
}

// The best swaps that work back to the last end of each way.
fn swaps_along(plan: Plan, from_a: [End], from_b: [End]) -> List<Swap> {
  (from, to) = (from_a[from_a.size - 1], from_b[from_b.size - 1])
  (at_a, at_b) = (pieces_before_last(from_a), pieces_before_last(from_b))
  opened = Plan { ..plan, layout: without(plan.layout, at_a + at_b) }

  // On a short line, working back from both ends can meet in the middle.
  if not opened.layout.is_loose(from) or not opened.layout.is_loose(to) { return [] }

  chains = Chains(opened.layout)
  var found = List<Swap>()
  for size in 0..=chains.longest() {
    if found.size == most_listed { break }
    for closure in clear_runs(opened, from, to, chains, size, most_listed - found.size) {
      swap = Swap { at_a, at_b, closure }
      if is_clear(plan, swap) { found.push(swap) }
    }
  }

  found
}

fn pieces_before_last(way: [End]) -> List<PieceId> { way[..way.size - 1].map(end => end.piece) }

fn without(layout: Layout, pieces: [PieceId]) -> Layout {
  var rest = layout
  take_up(edit rest, pieces)
  rest
}

// A run is found on the table that taking up leaves, but a swap answers to the table as it is now.
fn is_clear(plan: Plan, swap: Swap) -> Bool {
  var after = copy plan.layout
  swap.make(edit after, plan.tolerance) is not none and new_obstacle(plan, after) is none
}

// Puts its pieces back and lays its run, or else changes nothing. Returns the end of the run.
pub fn Swap.make(self, edit layout: Layout, tolerance: Tolerance) -> End? {
  var after = without(layout, @taken())
  tip = try @closure.lay(edit after, tolerance)
  layout = after
  tip
}
