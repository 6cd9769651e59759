// Finds the loops in a layout, and decides which of them may be called closed.
import ./building { Step, end_of_run }
import ./fit { Misfit, Tolerance, misfit_between }
import ./geometry { Lane, origin }
import ./layout { Kind, KindId, Layout, PieceId }
import ./sections { Joint, Section, all_sections, is_joined, is_section_of, joints_of, reaches }
import ./shapes { Route }

// Each switch can double the ways round, so a search for a circuit gives up after this many pieces.
const most_pieces_driven = 20_000

// A ring of joined track. Its `joints` are in order, from the one at which it was found. Other
// files can't make one, so they can't call a loop closed.
pub type Loop {
  pub readonly joints: List<Joint>,
  // Which of them is the worst, and what its own pieces leave there with the others pushed home.
  pub readonly worst: Int,
  pub readonly misfit: Misfit,
  // How far out a joint is, if that alone is why the loop isn't closed.
  pub readonly bad_joint: Misfit?,
  pub readonly is_closed: Bool,
}
  claim @joints.size >= 2 and 0 <= @worst < @joints.size

// ## What "closed" means

// SPEC.md says that "a loop is called closed only when both its gap and its angle are within the
// owner's tolerance". Each of its joints has to be too, so a train never meets a worse one.
pub spec fn is_judged_fairly(layout: Layout, ring: Loop, tolerance: Tolerance) -> Bool {
  loop_fits = ring.misfit.gap <= tolerance.gap and ring.misfit.angle <= tolerance.angle
  joints_fit = every joint in ring.joints {
    joint.misfit(layout).gap <= tolerance.gap and joint.misfit(layout).angle <= tolerance.angle
  }

  is_ring(layout, ring.joints)
    and has_own_figures(layout, ring)
    and ring.is_closed == (loop_fits and joints_fit)
    and (ring.bad_joint is not none) == (loop_fits and not joints_fit)
}

// Its figures are those of its own kinds of piece, laid end to end, and not of where any lies.
spec fn has_own_figures(layout: Layout, ring: Loop) -> Bool {
  end_of_run(layout.kinds, origin, steps_round(layout, ring.joints, ring.worst)) is some(end)
    and ring.misfit == misfit_between(end, origin.reversed())
}

// Real joints that lead from piece to piece and back to the start, through no piece twice, and not
// just out and back through one joint.
pub spec fn is_ring(layout: Layout, joints: [Joint]) -> Bool {
  joints.size >= 2
    and is_path(layout, joints, joints[0].near.piece, joints[0].near.piece)
    and joints[1].near != joints[0].far
}

// Each joint starts from the piece that the last one reached, and no piece is reached twice.
pub spec fn is_path(layout: Layout, joints: [Joint], from: PieceId, to: PieceId) -> Bool {
  if joints.is_empty() { return from == to }

  joints[0].near.piece == from
    and joints[joints.size - 1].far.piece == to
    and (every joint in joints { is_joined(layout, joint) })
    and (every i in 1..joints.size { joints[i - 1].far.piece == joints[i].near.piece })
    and every later in 0..joints.size {
      every earlier in 0..later { joints[earlier].far.piece != joints[later].far.piece }
    }
}

// ## The loops that Checks lists

// There's one for each seam, and then any circuit that would otherwise go unlisted. Any other way
// round is made of parts of these.
pub fn find_loops(layout: Layout, tolerance: Tolerance) -> List<Loop> {
  claim every ring in result { is_judged_fairly(layout, ring, tolerance) }

  var found = List<Loop>()
  for section in all_sections(layout) {
    invariant every ring in found { is_judged_fairly(layout, ring, tolerance) }

    for seam in section.seams {
      found.push(judge(layout, ring_through(layout, section, seam), tolerance))
    }
  }

  with_circuits(layout, found, tolerance)
}

// Goes toward the root from both sides of the seam, until the two ways meet. Only the proof needs
// the layout.
fn ring_through(layout: Layout, section: Section, seam: Joint) -> List<Joint> {
  proved require is_section_of(layout, section), section.seams.has(seam)
  claim is_ring(layout, result)

  var inward: List<Joint> = [seam], outward = List<Joint>()
  var ahead = seam.far.piece, behind = seam.near.piece
  for at, link in reverse section.links {
    invariant is_path(layout, inward, seam.near.piece, ahead) and inward.first() == seam
    invariant is_path(layout, outward, behind, seam.near.piece)
    invariant reaches(section, at, ahead) and reaches(section, at, behind)

    // The pieces that have been passed are beyond the links that are left, so none comes up again.
    invariant every i in 0..inward.size - 1 { not reaches(section, at, inward[i].far.piece) }
    invariant every it in outward { not reaches(section, at, it.far.piece) }
    invariant every a in inward {
      every b in outward { a.far.piece != b.far.piece }
    }

    // Neither way goes back through the seam.
    invariant every i in 1..inward.size { inward[i].near != seam.far }
    invariant every it in outward { it.near != seam.far }

    if ahead == behind { break }
    if link.far.piece == ahead {
      inward.push(Joint { near: link.far, far: link.near })
      ahead = link.near.piece
    } else if link.far.piece == behind {
      outward.insert(0, link)
      behind = link.near.piece
    }
  }

  inward + outward
}

// A circuit may go through several seams, as an oval with a line across it can, and then it's no
// seam's own loop.
fn with_circuits(layout: Layout, loops: [Loop], tolerance: Tolerance) -> List<Loop> {
  proved require every ring in loops { is_judged_fairly(layout, ring, tolerance) }
  claim every ring in result { is_judged_fairly(layout, ring, tolerance) }

  // A loop that isn't closed never loses its place.
  claim result.size >= loops.size
  claim every i, ring in loops { ring.is_closed or identical(result[i], ring) }

  // A closed one that has room for a train takes the place of the closed loop at its seam.
  (closed, with_trains) = (loops.filter(ring => ring.is_closed), separate_circuits(loops))
  roomy = more_circuits(layout, closed, with_trains, tolerance, only_closed: true)
  var listed: List<Loop> = loops
  for circuit in roomy {
    invariant every ring in listed { is_judged_fairly(layout, ring, tolerance) }

    place = loops.find_where(ring => ring.is_closed and ring.joints[0] == circuit.joints[0])
      else panic("it starts from one of those seams")
    listed[place] = circuit
  }

  // Any other is added, unless it shares track with a circuit that's listed.
  circuits = listed.filter(ring => ring.form() == :circuit)
  listed + more_circuits(layout, loops, circuits, tolerance, only_closed: false)
}

// Takes the best circuit that starts where one of `loops` does, then the next best, and so on. They
// share no track with `avoided`, or with each other.
fn more_circuits(
  layout: Layout,
  loops: [Loop],
  avoided: [Loop],
  tolerance: Tolerance,
  only_closed: Bool,
) -> List<Loop> {
  proved require every ring in loops { is_judged_fairly(layout, ring, tolerance) }
  claim every ring in result { is_judged_fairly(layout, ring, tolerance) }

  starts = loops.map(ring => ring.joints[0])
  var found = List<Loop>(), in_use = Set.of(avoided.flat_map(ring => ring.pieces()))
  while best_circuit(layout, starts, in_use, tolerance) is some(circuit) {
    if only_closed and not circuit.is_closed { break }
    for piece in circuit.pieces() { in_use.add(piece) }
    found.push(circuit)
  }

  found
}

// The closed circuits, but for any that shares track with one that was taken before it.
pub fn separate_circuits(loops: [Loop]) -> List<Loop> {
  var found = List<Loop>()
  for ring in loops {
    if not ring.is_closed or ring.form() != :circuit { continue }
    if not found.any(other => other.shares_track_with(ring)) { found.push(ring) }
  }

  found
}

// ## Searching for a circuit

// The best circuit that goes through one of `starts`, and keeps off the pieces `avoided`.
pub fn best_circuit(
  layout: Layout,
  starts: [Joint],
  avoided: Set<PieceId>,
  tolerance: Tolerance,
) -> Loop? {
  proved require every start in starts { is_joined(layout, start) }
  claim if result is some(ring) {
    is_judged_fairly(layout, ring, tolerance) and ring.is_circuit_from(starts)
  }

  var found = List<Loop>()
  for start in starts {
    invariant every ring in found {
      is_judged_fairly(layout, ring, tolerance) and ring.is_circuit_from(starts)
    }

    if circuit_through(layout, start, avoided, tolerance) is some(ring) { found.push(ring) }
  }

  found.min_by(Loop.rank)
}

pub spec fn Loop.is_circuit_from(self, starts: [Joint]) -> Bool {
  @form() == :circuit and starts.has(@joints[0])
}

// Drives on from a joint by every route, and keeps the best that comes back as a circuit.
fn circuit_through(
  layout: Layout,
  start: Joint,
  avoided: Set<PieceId>,
  tolerance: Tolerance,
) -> Loop? {
  proved require is_joined(layout, start)
  claim if result is some(ring) {
    is_judged_fairly(layout, ring, tolerance) and ring.is_circuit_from([start])
  }

  var waiting: List<List<Joint>> = [[start]], best: Loop? = none, driven = 0
  while driven < most_pieces_driven and waiting.pop() is some(path) {
    invariant every it in waiting { sets_out_through(layout, it, start) }
    invariant if best is some(ring) {
      is_judged_fairly(layout, ring, tolerance) and ring.is_circuit_from([start])
    }

    driven += 1
    way_in = path[path.size - 1].far
    if avoided.has(way_in.piece) { continue }
    if way_in.piece == start.near.piece {
      if form_of(path) != :circuit { continue }

      // Measuring it means driving round it again.
      driven += path.size
      ring = judge(layout, path, tolerance)
      if best is not some(other) or ring.rank() < other.rank() { best = ring }
      continue
    }

    for next in joints_of(layout, way_in.piece) {
      is_onward = Route { from: way_in.port, to: next.near.port }.is_drivable()
      if is_onward and path.all(it => it.far.piece != next.far.piece) {
        waiting.push(path + [next])
      }
    }
  }

  best
}

// A path that starts with a joint, and doesn't go straight back through it.
spec fn sets_out_through(layout: Layout, path: [Joint], start: Joint) -> Bool {
  path.first() == start
    and is_path(layout, path, start.near.piece, path[path.size - 1].far.piece)
    and path.get(1)?.near != start.far
}

// ## Measuring a loop

// Track that a loop shares can leave errors at several of its joints, which may add up or cancel.
// So it's measured as if it lay by itself.
fn judge(layout: Layout, joints: [Joint], tolerance: Tolerance) -> Loop {
  proved require is_ring(layout, joints)
  claim result.joints == joints and is_judged_fairly(layout, result, tolerance)

  misfits = joints.map(joint => joint.misfit(layout))
  worst = List.filled_by(joints.size, i => i).max_by(i => {
    (a, b) = (joints[i].near.piece, joints[i].far.piece)
    (misfits[i].strain(), max(a, b), min(a, b))
  }) else panic("a ring has joints")

  misfit = left_over(layout.kinds, steps_round(layout, joints, worst))
  bad_joint = misfits.filter(it => not tolerance.allows(it)).max_by(it => it.strain())
  is_within = tolerance.allows(misfit)
  Loop {
    joints,
    worst,
    misfit,
    bad_joint: if is_within { bad_joint } else { none },
    is_closed: is_within and bad_joint is none,
  }
}

// The way through each piece of a ring, from the joint at `start` round to that again.
fn steps_round(layout: Layout, joints: [Joint], start: Int) -> List<Step> {
  List.filled_by(joints.size, i => {
    at = (start + i) % joints.size
    Step { kind: layout.pieces[joints[at].far.piece].kind, route: route_after(joints, at) }
  })
}

fn route_after(joints: [Joint], at: Int) -> Route {
  Route { from: joints[at].far.port, to: joints[(at + 1) % joints.size].near.port }
}

// How far a run misses its own start.
fn left_over(kinds: Map<KindId, Kind>, steps: [Step]) -> Misfit {
  claim end_of_run(kinds, origin, steps) is some(end)
    and result == misfit_between(end, origin.reversed())

  var tip = origin
  for at, step in steps {
    invariant identical(some(tip), end_of_run(kinds, origin, steps[..at]))

    shape = kinds[step.kind].shape
    tip = shape.pose_against(step.route.from, tip).then(shape.port_pose(step.route.to))
  }

  misfit_between(tip, origin.reversed())
}

// ## What a loop is like

// Of several loops, the least is the best.
pub fn Loop.rank(self) -> (Bool, Int) { (not @is_closed, @misfit.strain()) }

pub fn Loop.pieces(self) -> List<PieceId> { @joints.map(joint => joint.far.piece) }

fn Loop.shares_track_with(self, other: Loop) -> Bool {
  @joints.any(ours => other.joints.any(theirs => ours.far.piece == theirs.far.piece))
}

// The lane through each piece in turn, but for any where a train would have to back up.
pub fn Loop.lanes(self, layout: Layout) -> List<Lane> {
  List.filled_by(@joints.size, i => i).filter_map(i => {
    piece = @joints[i].far.piece
    lane = try layout.kind_of(piece).shape.lane_along(route_after(@joints, i))
    lane.placed(layout.pieces[piece].pose)
  })
}

// A train can run round a circuit. A passing loop parts and meets again. A reversing loop, or a
// wye, sends a train back the way it came, which joins the left rail to the right one.
pub type Form = circuit | passing | reversing

pub fn Loop.form(self) -> Form { form_of(@joints) }

fn form_of(joints: [Joint]) -> Form {
  reversals =
    List.filled_by(joints.size, i => route_after(joints, i)).count(it => not it.is_drivable())
  if reversals == 0 { :circuit } else if reversals % 2 == 0 { :passing } else { :reversing }
}
