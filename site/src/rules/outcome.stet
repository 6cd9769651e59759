// What comes of laying a suggestion or making a swap. It's read from the table afterward, since
// laying can move a section, and can join more ends than the two that were chosen.
import ./fit { Misfit, Tolerance }
import ./layout { Layout }
import ./loops { Loop, best_circuit, find_loops, is_judged_fairly }
import ./sections { Joint, is_joined, joints_of }

// After a near miss, `ends` are the two that are still apart.
pub type Outcome = completed(Loop) | joined | joined_elsewhere | missed(ends: Joint, misfit: Misfit)

// The claims have these two to themselves, so a slip in `passes_through` or `is_new` can't change
// what they say.
spec fn has_joint(ring: Loop, joint: Joint) -> Bool {
  ring.joints.has(joint) or ring.joints.has(Joint { near: joint.far, far: joint.near })
}

spec fn has_new_part(ring: Loop, before: Layout, last: Joint) -> Bool {
  has_joint(ring, last) or any joint in ring.joints { not before.pieces.has(joint.near.piece) }
}

// `last` is from the end of the last piece to the end that was chosen for it.
pub fn outcome_of(before: Layout, after: Layout, last: Joint, tolerance: Tolerance) -> Outcome {
  claim (result is :completed(_) | :joined) == is_joined(after, last)
  claim (result is :missed(..)) == (after.is_loose(last.near) and after.is_loose(last.far))
  claim if result is :missed(ends, misfit) { ends == last and misfit == last.misfit(after) }

  // A loop that's reported is a new one, and is judged as Checks would judge it.
  claim if result is :completed(ring) {
    is_judged_fairly(after, ring, tolerance) and has_new_part(ring, before, last)
  }

  // If Checks lists any new circuits, the best of them is reported, closed or not.
  claim every listed in find_loops(after, tolerance) {
    if is_joined(after, last) and listed.form() == :circuit and has_new_part(listed, before, last) {
      result is :completed(ring) and ring.form() == :circuit and ring.rank() <= listed.rank()
    }
  }

  // If it lists a closed loop through the new joint, the best is reported, unless a circuit is.
  claim every listed in find_loops(after, tolerance) {
    if listed.is_closed and has_joint(listed, last) and is_joined(after, last) {
      result is :completed(ring) and (ring.form() == :circuit or ring.rank() <= listed.rank())
    }
  }

  if after.is_loose(last.near) and after.is_loose(last.far) {
    return :missed(last, last.misfit(after))
  }

  if after.partners.get(last.near) != last.far { return :joined_elsewhere }

  listed = find_loops(after, tolerance)
  circuits = listed.filter(ring => ring.form() == :circuit and is_new(ring, before, last))
  if circuits.min_by(Loop.rank) is some(ring) { return :completed(ring) }
  if unlisted_circuit(before, after, last, tolerance) is some(ring) { return :completed(ring) }

  // An older loop may now be listed by way of the new track, and its error isn't news.
  closed = listed.filter(ring => ring.is_closed and passes_through(ring, last))
  :completed(closed.min_by(Loop.rank) else return :joined)
}

// The best new circuit, for when Checks lists none, as it doesn't by way of a passing loop.
fn unlisted_circuit(before: Layout, after: Layout, last: Joint, tolerance: Tolerance) -> Loop? {
  proved require is_joined(after, last)
  claim if result is some(ring) {
    is_judged_fairly(after, ring, tolerance)
      and ring.form() == :circuit
      and has_new_part(ring, before, last)
  }

  // One that misses `last` has to leave the run by the spare leg of a switch.
  var starts: List<Joint> = [last]
  for piece, _ in after.pieces {
    invariant every it in starts {
      is_joined(after, it) and (it == last or not before.pieces.has(it.near.piece))
    }

    if not before.pieces.has(piece) and after.kind_of(piece).shape is :switch(..) {
      starts += joints_of(after, piece)
    }
  }

  best_circuit(after, starts, Set(), tolerance)
}

fn is_new(ring: Loop, before: Layout, last: Joint) -> Bool {
  passes_through(ring, last) or ring.joints.any(it => not before.pieces.has(it.near.piece))
}

fn passes_through(ring: Loop, joint: Joint) -> Bool {
  ring.joints.any(it => it.near == joint.near or it.near == joint.far)
}
