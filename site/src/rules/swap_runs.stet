// Finds the runs that a swap could lay. Unlike the suggestions, these all have to fit and be clear,
// and the search goes on for as long as it finds better ones.
import ./chains { Chains }
import ./closures { Closure, first_unlike, is_honest, parts_of, try_each }
import ./layout { End, Layout }
import ./plan { Plan }
import ./shortlists { Candidates, shortlist_size }
import ./sieve { Sieve }

// The best runs of one size that fit and are clear, each of different pieces, up to `enough`.
pub fn clear_runs(
  plan: Plan,
  from: End,
  to: End,
  chains: Chains,
  size: Int,
  enough: Int,
) -> List<Closure> {
  claim every closure in result { is_honest(closure, plan, from, to) and closure.fits }

  candidates = Candidates(plan, from, to, chains, size)
  first = candidates.first_look(with_near_misses: false)
  var found = best_clear(plan.layout, try_each(plan, from, to, first.runs, enough), enough)
  if not first.has_left_circles and first.runs.size < shortlist_size { return found }

  // A shortlist can be full of blocked runs, or of the same pieces in other orders. So each further
  // look takes only runs that would improve on what has been found.
  var sieve = Sieve(plan, from, to)
  loop {
    held = found.map(it => (it.merit(plan.layout), it.parts()))
    sifted = candidates.second_look(edit sieve, (steps, merit) => {
      ahead = held.filter(((other, _)) => other <= merit)
      ahead.size < enough and ahead.all(((_, parts)) => parts != parts_of(steps))
    })

    tried = try_each(plan, from, to, sifted, enough)
    better = best_clear(plan.layout, copy found + tried, enough)
    if better == found { return found }
    found = better
  }
}

fn best_clear(layout: Layout, closures: [Closure], enough: Int) -> List<Closure> {
  claim every closure in result {
    closure.fits and any given in closures { identical(closure, given) }
  }

  first_unlike(closures.filter(it => it.is_sound()).sorted_by(it => it.merit(layout)), enough)
}
