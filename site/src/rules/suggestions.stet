// Suggests ways to join two loose ends with spare pieces. It has to answer at once, and lists near
// misses and blocked runs too, so that there's something to show.
import ./chains { Chains }
import ./closures { Closure, can_be_laid, first_unlike, is_honest, is_measured_on, try_each }
import ./layout { End, KindId }
import ./plan { Plan }
import ./shortlists { Candidates, shortlist_size }
import ./sieve { Sieve }

// `longest` is the most pieces that were tried together.
pub data Suggestions { closures: List<Closure>, longest: Int }

const kept_of_each_size = 3
const enough_suggestions = 4

pub fn suggest(plan: Plan, from: End, to: End) -> Suggestions {
  // No suggestion uses more of any piece than remains in the box.
  claim every closure in result.closures {
    every kind: KindId {
      closure.steps.count(step => step.kind == kind) <= plan.layout.spare(kind)
    }
  }

  claim every it in result.closures {
    it.fits == (it.misfit.gap <= plan.tolerance.gap and it.misfit.angle <= plan.tolerance.angle)
  }

  // Its gap and angle are measured from where its pieces would really end, to the chosen end.
  claim every closure in result.closures {
    closure.from == from and closure.to == to and is_measured_on(plan.layout, closure)
  }

  claim if plan.layout.is_loose(from) and plan.layout.is_loose(to) and from != to {
    every closure in result.closures { can_be_laid(plan.layout, closure) }
  }

  chains = Chains(plan.layout)
  var all = List<Closure>()
  for size in 0..=chains.longest() { all += best_of_size(plan, from, to, chains, size) }
  all.sort_by(closure => (not closure.fits, closure.obstacle is not none, shown_order(closure)))
  Suggestions { closures: worth_showing(all), longest: chains.longest() }
}

// Of those that fit, the shortest come first. Of those that miss, the nearest do.
fn shown_order(closure: Closure) -> Int {
  if closure.fits { closure.steps.size } else { closure.misfit.strain() }
}

// After the first few, a closure has to earn its place by fitting better than all of them.
fn worth_showing(closures: [Closure]) -> List<Closure> {
  claim every closure in result {
    any given in closures { identical(closure, given) }
  }

  var shown = List<Closure>()
  for closure in closures {
    is_best_yet = shown.all(other => closure.misfit.strain() < other.misfit.strain())
    if shown.size < enough_suggestions or (closure.is_sound() and is_best_yet) {
      shown.push(closure)
    }
  }

  shown
}

fn best_of_size(plan: Plan, from: End, to: End, chains: Chains, size: Int) -> List<Closure> {
  claim every closure in result { is_honest(closure, plan, from, to) }

  candidates = Candidates(plan, from, to, chains, size)
  first = candidates.first_look(with_near_misses: true)
  var tried = try_each(plan, from, to, first.runs, kept_of_each_size)

  // One clear run is enough. If there's none, a run that fits and wasn't tried may be clear.
  has_more = first.has_left_circles or tried.count(it => it.fits) == shortlist_size
  if has_more and not tried.any(it => it.is_sound()) {
    var sieve = Sieve(plan, from, to)
    sifted = candidates.second_look(edit sieve, (_, _) => true)
    tried += try_each(plan, from, to, sifted, kept_of_each_size).filter(it => it.is_sound())
  }

  tried.sort_by(closure => (not closure.fits, closure.obstacle is not none))
  first_unlike(tried, kept_of_each_size)
}
