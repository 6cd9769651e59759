// What came of laying a suggestion. It's read from the table afterward, since laying can move a
// section, and can join more ends than the two that were chosen.
import ./fit { Misfit, Tolerance }
import ./layout { Layout }
import ./loops { Loop, find_loops, is_judged_fairly }
import ./sections { Joint, is_joined }

pub type Outcome = closed(Loop) | joined | joined_elsewhere | missed(Misfit)

spec fn has_joint(ring: Loop, joint: Joint) -> Bool {
  ring.joints.has(joint) or ring.joints.has(Joint { near: joint.far, far: joint.near })
}

// `last` is from the end of the last piece to the end that was chosen for it.
pub fn outcome_of(layout: Layout, last: Joint, tolerance: Tolerance) -> Outcome {
  claim (result is :closed(_) | :joined) == is_joined(layout, last)
  claim (result is :missed(_)) == (layout.is_loose(last.near) and layout.is_loose(last.far))
  claim if result is :missed(misfit) { misfit == last.misfit(layout) }

  // A loop that's said to be closed goes through the new joint, and is within the tolerance.
  claim if result is :closed(ring) {
    is_judged_fairly(layout, ring, tolerance) and ring.is_closed and has_joint(ring, last)
  }

  // If Checks lists any such loops, the best of them is reported.
  claim every listed in find_loops(layout, tolerance) {
    if listed.is_closed and has_joint(listed, last) {
      result is :closed(ring) and ring.misfit.strain() <= listed.misfit.strain()
    }
  }

  if layout.is_loose(last.near) and layout.is_loose(last.far) {
    return :missed(last.misfit(layout))
  }

  if layout.partners.get(last.near) != last.far { return :joined_elsewhere }

  // An older loop may now be listed by way of the new track, and its error isn't news.
  closed =
    find_loops(layout, tolerance).filter(ring => ring.is_closed and passes_through(ring, last))
  :closed(closed.min_by(ring => ring.misfit.strain()) else return :joined)
}

fn passes_through(ring: Loop, joint: Joint) -> Bool {
  ring.joints.any(it => it.near == joint.near or it.near == joint.far)
}
