// What comes of laying a suggestion or making a swap. It's read from the table afterward, since
// laying can move a section, and can join more ends than the two that were chosen.
import ./closures { Closure }
import ./fit { Misfit, Tolerance }
import ./layout { Layout }
import ./loops { Loop, best_circuit, find_loops, is_judged_fairly }
import ./plan { Plan }
import ./sections { Joint, is_joined, joints_of }
import ./swaps { Swap }

pub type Outcome = completed(Loop) | joined | joined_elsewhere | missed(Misfit)

// `last` is from the end of the last piece to the end that was chosen for it.
pub fn outcome_of(before: Layout, after: Layout, last: Joint, tolerance: Tolerance) -> Outcome {
  claim (result is :completed(_) | :joined) == is_joined(after, last)
  claim (result is :missed(_)) == (after.is_loose(last.near) and after.is_loose(last.far))
  claim if result is :missed(misfit) { misfit == last.misfit(after) }

  // A loop that's reported is a new one, and is judged as Checks would judge it.
  claim if result is :completed(ring) {
    is_judged_fairly(after, ring, tolerance) and is_new(ring, before, last)
  }

  // If Checks lists any new circuits, the best of them is reported, closed or not.
  claim every listed in find_loops(after, tolerance) {
    if is_joined(after, last) and listed.form() == :circuit and is_new(listed, before, last) {
      result is :completed(ring) and ring.form() == :circuit and ring.rank() <= listed.rank()
    }
  }

  // If it lists a closed loop through the new joint, the best is reported, unless a circuit is.
  claim every listed in find_loops(after, tolerance) {
    if listed.is_closed and passes_through(listed, last) and is_joined(after, last) {
      result is :completed(ring) and (ring.form() == :circuit or ring.rank() <= listed.rank())
    }
  }

  if after.is_loose(last.near) and after.is_loose(last.far) { return :missed(last.misfit(after)) }
  if after.partners.get(last.near) != last.far { return :joined_elsewhere }

  listed = find_loops(after, tolerance)
  circuits = listed.filter(ring => ring.form() == :circuit and is_new(ring, before, last))
  if circuits.min_by(Loop.rank) is some(ring) { return :completed(ring) }
  if unlisted_circuit(before, after, last, tolerance) is some(ring) { return :completed(ring) }

  // An older loop may now be listed by way of the new track, and its error isn't news.
  closed = listed.filter(ring => ring.is_closed and passes_through(ring, last))
  :completed(closed.min_by(Loop.rank) else return :joined)
}

// The best new circuit, for when Checks lists none, as it doesn't by way of a passing loop.
fn unlisted_circuit(before: Layout, after: Layout, last: Joint, tolerance: Tolerance) -> Loop? {
  proved require is_joined(after, last)
  claim if result is some(ring) {
    is_judged_fairly(after, ring, tolerance)
      and ring.form() == :circuit
      and is_new(ring, before, last)
  }

  // One that misses `last` has to leave the run by the spare leg of a switch.
  var starts: List<Joint> = [last]
  for piece, _ in after.pieces {
    invariant every it in starts {
      is_joined(after, it) and (it == last or not before.pieces.has(it.near.piece))
    }

    if not before.pieces.has(piece) and after.kind_of(piece).shape is :switch(..) {
      starts += joints_of(after, piece)
    }
  }

  best_circuit(after, starts, Set(), tolerance)
}

fn is_new(ring: Loop, before: Layout, last: Joint) -> Bool {
  passes_through(ring, last) or ring.joints.any(it => not before.pieces.has(it.near.piece))
}

fn passes_through(ring: Loop, joint: Joint) -> Bool {
  ring.joints.any(it => it.near == joint.near or it.near == joint.far)
}

// ## For the cards
//
// These give the loop that would be reported, if its figures or its verdict aren't those at B.

pub fn foresee_laying(plan: Plan, closure: Closure) -> Loop? {
  if not closure.fits { return none }

  var after = copy plan.layout
  tip = try closure.lay(edit after, plan.tolerance)
  surprise(plan, after, Joint { near: tip, far: closure.to }, closure.misfit)
}

pub fn foresee_swapping(plan: Plan, swap: Swap) -> Loop? {
  var after = copy plan.layout
  tip = try swap.make(edit after, plan.tolerance)
  surprise(plan, after, Joint { near: tip, far: swap.closure.to }, swap.closure.misfit)
}

fn surprise(plan: Plan, after: Layout, last: Joint, at_b: Misfit) -> Loop? {
  // The message gives the card's loop. If the card has none, it can only give the figures at B.
  claim if outcome_of(plan.layout, after, last, plan.tolerance) is :completed(ring) {
    if result is none {
      ring.is_closed and ring.misfit == at_b
    } else {
      identical(result, some(ring))
    }
  } else {
    result is none
  }

  :completed(ring) = outcome_of(plan.layout, after, last, plan.tolerance) else return none
  if ring.is_closed and ring.misfit == at_b { none } else { ring }
}
