// What a person does with track: adding to a line, pushing sections together and taking pieces up.
import ./fit { Tolerance, misfit_between }
import ./geometry { Pose, distance }
import ./layout {
  End, Kind, KindId, Layout, PieceId, has_no_old_ids, has_same_pieces, keeps_joints,
}
import ./sections { Joint, carry, ends_meet, tighten }
import ./shapes { Route, Shape }

// A piece from the box, and which way round it goes.
pub data Step { kind: KindId, route: Route }

pub fn uses_of(kind: KindId, steps: [Step]) -> Int { steps.count(step => step.kind == kind) }

pub spec fn is_in_box(layout: Layout, steps: [Step]) -> Bool {
  every kind: KindId { uses_of(kind, steps) <= layout.spare(kind) }
}

// Where a run ends, if its first piece is pushed fully home at `start`, and each of the others
// against the one before.
pub spec fn end_of_run(kinds: Map<KindId, Kind>, start: Pose, steps: [Step]) -> Pose? {
  step = steps.last() else return start
  before = try end_of_run(kinds, start, steps[..steps.size - 1])
  end_of_piece((try kinds.get(step.kind)).shape, before, step.route)
}

pub spec fn end_of_piece(shape: Shape, start: Pose, route: Route) -> Pose {
  shape.pose_against(route.from, start).then(shape.port_pose(route.to))
}

// Track has only been added, at `start`. Nothing has moved or come apart, and every other loose end
// is still loose.
pub spec fn is_built_on(before: Layout, after: Layout, start: End) -> Bool {
  identical(after.kinds, before.kinds)
    and (every id, piece in before.pieces { identical(after.pieces.get(id), some(piece)) })
    and keeps_joints(before, after)
    and every end: End {
      end == start or not before.is_loose(end) or after.is_loose(end)
    }
}

// Joins a new piece to a loose end, and returns its far end. If the end isn't loose or the box has
// run out, nothing changes.
pub fn attach(edit layout: Layout, end: End, step: Step) -> End? {
  claim (result is none) == (not old layout.is_loose(end) or old layout.spare(step.kind) == 0)
  claim if result is none { identical(layout, old layout) }
  claim is_built_on(old layout, layout, end)
  claim has_no_old_ids(old layout, layout)
  claim if result is some(tip) {
    layout.is_loose(tip)
      and not (old layout).pieces.has(tip.piece)
      and layout.partners.get(end) == End { ..tip, port: step.route.from }
  }

  claim if result is some(tip) {
    shape = layout.kinds[step.kind].shape
    identical(layout.end_pose(tip), end_of_piece(shape, old layout.end_pose(end), step.route))
  }

  claim if result is not none {
    every kind: KindId {
      layout.spare(kind) == old layout.spare(kind) - uses_of(kind, [step])
    }
  }

  if not layout.is_loose(end) { return none }

  shape = (try layout.kinds.get(step.kind)).shape
  piece = try layout.place(step.kind, shape.pose_against(step.route.from, layout.end_pose(end)))
  tip = End { piece, port: step.route.to }
  if not layout.join(end, End { piece, port: step.route.from }) or not layout.is_loose(tip) {
    panic("the route isn't this kind's")
  }

  tip
}

// Attaches each step to the one before. If any can't be attached, nothing changes.
pub fn attach_all(edit layout: Layout, end: End, steps: [Step]) -> End? {
  claim if result is none { identical(layout, old layout) }
  claim if result is not none {
    every kind: KindId {
      layout.spare(kind) == old layout.spare(kind) - uses_of(kind, steps)
    }
  }

  claim is_built_on(old layout, layout, end)
  claim has_no_old_ids(old layout, layout)
  claim if result is some(tip) and (old layout).pieces.has(end.piece) {
    identical(some(layout.end_pose(tip)), end_of_run(layout.kinds, old layout.end_pose(end), steps))
  }

  claim if result is some(tip) {
    if steps.is_empty() {
      tip == end and identical(layout, old layout)
    } else {
      layout.is_loose(tip) and not (old layout).pieces.has(tip.piece)
    }
  }

  claim if old layout.is_loose(end) and is_in_box(old layout, steps) { result is not none }

  var trial = layout, tip = end
  for at, step in steps {
    invariant is_built_on(layout, trial, end) and has_no_old_ids(layout, trial)
    invariant if at == 0 {
      tip == end and identical(trial, layout)
    } else {
      trial.is_loose(tip) and not layout.pieces.has(tip.piece)
    }

    invariant every kind: KindId {
      trial.spare(kind) == layout.spare(kind) - uses_of(kind, steps[..at])
    }

    invariant if layout.pieces.has(end.piece) {
      identical(
        some(trial.end_pose(tip)),
        end_of_run(layout.kinds, layout.end_pose(end), steps[..at]),
      )
    }

    tip = try attach(edit trial, tip, step)
  }

  layout = trial
  tip
}

// Of the joints that could be made from a loose end of `pieces`, the one that fits best.
fn best_joint(layout: Layout, pieces: [PieceId], is_wanted: fn(End, Pose, Pose) -> Bool) -> Joint? {
  claim if result is some(joint) {
    is_wanted(joint.far, layout.end_pose(joint.near), layout.end_pose(joint.far))
  }

  loose = layout.loose_ends().map(end => (end, layout.end_pose(end)))
  prove every it in loose { identical(it.1, layout.end_pose(it.0)) }

  var wanted = List<Joint>()
  for (near, near_pose) in loose.filter(((end, _)) => pieces.has(end.piece)) {
    invariant every it in wanted {
      is_wanted(it.far, layout.end_pose(it.near), layout.end_pose(it.far))
    }

    prove identical(near_pose, layout.end_pose(near))
    for (far, far_pose) in loose {
      prove identical(far_pose, layout.end_pose(far))
      if far.piece != near.piece and is_wanted(far, near_pose, far_pose) {
        wanted.push(Joint { near, far })
      }
    }
  }

  wanted.min_by(joint => joint.misfit(layout).strain())
}

// Joins the loose ends of `pieces` to any others that they meet within the tolerance.
pub fn join_meeting_ends(edit layout: Layout, pieces: [PieceId], tolerance: Tolerance) {
  claim before Layout.join(table, a, b) { ends_meet(table, a, b, tolerance) }
  claim has_same_pieces(old layout, layout) and keeps_joints(old layout, layout)

  loop {
    joint =
      best_joint(layout, pieces, (_, a, b) => tolerance.allows(misfit_between(a, b))) else return
    if not layout.join(joint.near, joint.far) { panic("the best joint is between loose ends") }
    tighten(edit layout)
  }
}

// If one of a section's loose ends is within `reach` of some other track's, swings the section into
// line and joins them.
pub fn snap(edit layout: Layout, section: [PieceId], reach: F64, tolerance: Tolerance) {
  claim before join_meeting_ends(_, _, limit) { limit == tolerance }
  claim has_same_pieces(old layout, layout) and keeps_joints(old layout, layout)

  joint = best_joint(layout, section, (far, a, b) => {
    distance(a.at, b.at) <= reach and not section.has(far.piece)
  }) else return

  (from, to) = (layout.end_pose(joint.near), layout.end_pose(joint.far).reversed())
  carry(edit layout, section, from, to)
  _ = layout.join(joint.near, joint.far)
  join_meeting_ends(edit layout, section, tolerance)
}

// Just the pieces `gone` have left the table, and the joints between the others stay. The box has
// gained no more than those pieces.
pub spec fn is_left_without(before: Layout, after: Layout, gone: [PieceId]) -> Bool {
  identical(after.kinds, before.kinds)
    and has_no_old_ids(before, after)
    and (every id: PieceId {
      after.pieces.get(id)?.kind == if gone.has(id) { none } else { before.pieces.get(id)?.kind }
    })
    and (every end, other in before.partners {
      gone.has(end.piece) or gone.has(other.piece) or after.partners.get(end) == other
    })
    and every kind: KindId {
      after.spare(kind)
        <= before.spare(kind) + gone.count(id => before.pieces.get(id)?.kind == kind)
    }
}

pub fn take_up(edit layout: Layout, pieces: [PieceId]) {
  claim is_left_without(old layout, layout, pieces)

  spec before = layout
  for at, piece in pieces {
    invariant is_left_without(before, layout, pieces[..at])

    layout.put_back(piece)
  }

  tighten(edit layout)
}

pub fn pull_apart(edit layout: Layout, piece: PieceId) {
  layout.uncouple(piece)
  tighten(edit layout)
}
