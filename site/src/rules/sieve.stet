// Sifts out the runs that are blocked where they lie. That's far quicker than a trial, which goes
// over the whole table. But it knows nothing of joints, so what gets through still needs one.
import ./building { Step }
import ./encounters { Track, tracks_of }
import ./geometry { Lane, Pose }
import ./layout { End }
import ./plan { Plan }

// After this many, it lets no more runs through, so that the page doesn't hang.
const most_pieces_sifted = 5000

// `is_clear` remembers the last piece of each start of a run, since many runs start alike.
pub type Sieve {
  plan: read Plan,
  start: Pose,
  others: List<Track>,
  is_clear: Map<List<Step>, Bool> = Map(),
}

pub fn Sieve.new(plan: Plan, from: End, to: End) -> Sieve {
  (start, finish) = (plan.layout.end_pose(from), plan.layout.end_pose(to))

  // Every run comes near the track that's beside the two ends, and only a trial can say if it may.
  others = tracks_of(plan.layout, plan.layout.pieces.keys()).filter(track => {
    [start, finish].all(end => track.lane.distance_to(end.at) >= plan.scale.bed)
  })

  Sieve { plan, start, others }
}

pub fn Sieve.passes(edit self, steps: [Step]) -> Bool {
  var tip = @start
  for i, step in steps {
    shape = @plan.layout.kinds[step.kind].shape
    place = shape.pose_against(step.route.from, tip)
    so_far: List<Step> = copy steps[..=i]
    if not @is_clear.has(so_far) {
      if @is_clear.size == most_pieces_sifted { return false }
      @is_clear[so_far] = shape.lanes().all(lane => @has_room_for(lane.placed(place)))
    }

    if not @is_clear[so_far] { return false }
    tip = place.then(shape.port_pose(step.route.to))
  }

  true
}

fn Sieve.has_room_for(self, lane: Lane) -> Bool {
  @plan.table.carries(lane, @plan.scale)
    and not encounters.comes_near(lane, @others, @plan.scale.bed)
}
