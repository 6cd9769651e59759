// Sifts out the runs that are blocked where they'd lie, or would swing a section into trouble.
// That's far quicker than a trial of each. But it knows nothing of joints, so what gets through
// still needs one.
import ./building { Step }
import ./geometry { Lane, Point, Pose, distance, station_spacing, turn_between }
import ./layout { End, PieceId }
import ./obstacles { new_obstacle }
import ./plan { Plan }
import ./sections { carry, section_of }
import ./shapes { Route }

// After this many, it lets no more runs through, so that the page doesn't hang.
const most_pieces_sifted = 5000

// Each of these goes over the whole table. Any more are left to the trials.
const most_swings_sifted = 60

pub type Sieve {
  plan: read Plan,
  // The end that stays where it is once a run is laid, and whether that's the run's last.
  anchor: Pose,
  is_backward: Bool,
  // The lanes that stay where they are, each with its middle.
  others: List<(Lane, Point)>,
  // The section that laying would move, if there is one, and its end of the gap.
  moving: List<PieceId>,
  moving_end: Pose,
  // Many runs start alike, so this remembers whether the last piece of each start is clear.
  is_clear: Map<List<Step>, Bool> = Map(),
  // Many end alike too, and so move that section to the same place.
  swings: List<(Pose, Bool)> = [],
}

pub fn Sieve.new(plan: Plan, from: End, to: End) -> Sieve {
  layout = plan.layout
  (start, finish) = (layout.end_pose(from), layout.end_pose(to))

  // Joining two sections moves the newer one.
  (near, far) = (section_of(layout, from.piece).pieces(), section_of(layout, to.piece).pieces())
  is_backward = far.sorted()[0] < near.sorted()[0]
  moving: [PieceId] = if is_backward { near } else if near.has(to.piece) { [] } else { far }

  // Only a trial can judge a run against the track that moves, or that's beside an end.
  fixed = layout.pieces.keys().filter(piece => not moving.has(piece))
  others = fixed
    .flat_map(piece => layout.lanes_of(piece))
    .filter(lane => [start, finish].all(end => lane.distance_to(end.at) >= plan.scale.bed))
    .map(lane => (lane, lane.middle().at))

  (anchor, moving_end) = if is_backward { (finish, start) } else { (start, finish) }
  Sieve { plan, anchor, is_backward, others, moving, moving_end }
}

pub fn Sieve.passes(edit self, steps: [Step]) -> Bool {
  if @is_backward {
    return @is_clear_from_anchor(steps.reversed().map(from_other_end))
  }

  @is_clear_from_anchor(steps)
}

fn from_other_end(step: Step) -> Step {
  Step { ..step, route: Route { from: step.route.to, to: step.route.from } }
}

fn Sieve.is_clear_from_anchor(edit self, steps: [Step]) -> Bool {
  var tip = @anchor
  for i, step in steps {
    shape = @plan.layout.kinds[step.kind].shape
    place = shape.pose_against(step.route.from, tip)
    so_far: List<Step> = copy steps[..=i]
    if not @is_clear.has(so_far) {
      if @is_clear.size == most_pieces_sifted { return false }
      @is_clear[so_far] = shape.lanes().all(lane => @has_room_for(lane.placed(place)))
    }

    if not @is_clear[so_far] { return false }
    tip = place.then(shape.port_pose(step.route.to))
  }

  @moving.is_empty() or @can_swing_to(tip)
}

fn Sieve.can_swing_to(edit self, tip: Pose) -> Bool {
  for (known, is_clear) in @swings {
    if distance(known.at, tip.at) + turn_between(known.heading, tip.heading).abs() < 1e-7 {
      return is_clear
    }
  }

  if @swings.size == most_swings_sifted { return true }

  var swung = copy @plan.layout
  carry(edit swung, @moving, @moving_end, tip.reversed())
  is_clear = new_obstacle(@plan, swung) is none
  @swings.push((tip, is_clear))
  is_clear
}

// Whether a lane would be on the table and overlap none of the others, whatever it was joined to.
fn Sieve.has_room_for(self, lane: Lane) -> Bool {
  (middle, limit) = (lane.middle().at, @plan.scale.bed)
  @plan.table.carries(lane, @plan.scale) and not @others.any(((other, other_middle)) => {
    distance(middle, other_middle) <= (lane.length + other.length) / 2.0 + limit
      and other.distance_to(middle) <= lane.length / 2.0 + limit
      and (passes_within(lane, other, limit) or passes_within(other, lane, limit))
  })
}

fn passes_within(lane: Lane, other: Lane, limit: F64) -> Bool {
  lane.stations(station_spacing).any(along => {
    here = lane.pose_at(along).at
    other.abreast_of(here) is some(across) and distance(here, other.pose_at(across).at) < limit
  })
}
