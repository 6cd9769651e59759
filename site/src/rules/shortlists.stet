// Picks the few runs that are worth a trial, since each trial goes over the whole table.
import ./building { Step }
import ./chains { Chains, Window }
import ./closures { Merit }
import ./fit { Tolerance, misfit_between }
import ./geometry { Pose }
import ./layout { End }
import ./plan { Plan }
import ./sieve { Sieve }

pub const shortlist_size = 40

// This is wider than any tolerance.
const near_misses = Window { gap: 25.0, angle: 12.0 }

// All the runs of one size that lead from one end toward another.
pub type Candidates { plan: read Plan, chains: read Chains, target: Pose, size: Int }

pub fn Candidates.new(plan: Plan, from: End, to: End, chains: Chains, size: Int) -> Candidates {
  target = plan.layout.end_pose(from).step_to(plan.layout.end_pose(to))
  Candidates { plan, chains, target, size }
}

// `has_left_circles` is whether a full circle that fits was left for a second look.
pub data FirstLook { runs: List<List<Step>>, has_left_circles: Bool }

// The best runs, whatever is in their way. Any run would still meet with a whole circle added, and
// most such runs cross themselves. So full circles are left out, or they'd crowd out the others.
pub fn Candidates.first_look(self, with_near_misses: Bool) -> FirstLook {
  var windows = windows_within(@plan.tolerance)

  // The widest window is skipped where it would hold too many.
  if with_near_misses and not @chains.is_crowded(@size) { windows.push(near_misses) }

  var has_left_circles = false
  runs = @shortlist(windows, it => {
    if it.rank.is_circle and not it.rank.misses { has_left_circles = true }
    not it.rank.is_circle and (with_near_misses or not it.rank.misses)
  })

  FirstLook { runs, has_left_circles }
}

// The best runs that fit, are wanted and get through the sieve. These may be full circles.
pub fn Candidates.second_look(
  self,
  edit sieve: Sieve,
  is_wanted: fn([Step], Merit) -> Bool,
) -> List<List<Step>> {
  @shortlist(windows_within(@plan.tolerance), it => {
    not it.rank.misses and is_wanted(it.steps, it.rank.merit) and sieve.passes(it.steps)
  })
}

// The search looks closely first, since a wide window holds a great many chains.
fn windows_within(tolerance: Tolerance) -> List<Window> {
  allowed = Window {
    gap: F64(tolerance.gap.units + 1) / 100.0,
    angle: F64(tolerance.angle.units + 1) / 100.0,
  }

  var found: List<Window> = [Window { ..allowed, gap: 1.0 }]
  if allowed.gap > 1.0 { found.push(allowed) }
  found
}

// Proposals sort best first.
data Rank { misses: Bool, is_circle: Bool, merit: Merit }
Rank is Ordered

data Proposal { rank: Rank, steps: List<Step> }

// Takes each window in turn, until one fills the list with runs that fit.
fn Candidates.shortlist(
  self,
  windows: [Window],
  is_wanted: fn(Proposal) -> Bool,
) -> List<List<Step>> {
  var best = List<Proposal>()
  for window in windows {
    best = @best_in(window, is_wanted)
    if best.count(proposal => not proposal.rank.misses) == shortlist_size { break }
  }

  best.map(proposal => proposal.steps)
}

fn Candidates.best_in(self, window: Window, is_wanted: fn(Proposal) -> Bool) -> List<Proposal> {
  var best = List<Proposal>()
  @chains.each_reaching(@target.reversed(), @size, window, (steps, end, turn) => {
    misfit = misfit_between(end, @target)
    rank = Rank {
      misses: not @plan.tolerance.allows(misfit),
      is_circle: turn.abs() > 359.0,
      merit: Merit(@plan.layout, steps, misfit),
    }

    place = best.partition_point(other => other.rank <= rank)
    if place == shortlist_size { return }

    proposal = Proposal { rank, steps }
    if is_wanted(proposal) {
      best.insert(place, proposal)
      best.truncate(shortlist_size)
    }
  })

  best
}
