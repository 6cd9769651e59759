// Random networks for the tests of loops, trains and mirroring. Each is an oval with switches, and
// random track inside it, where ends often meet.
import random { Rng }
import ./building { Step }
import ./geometry { pose }
import ./helpers { line, plan_of }
import ./layout { Kind, KindId, Layout }
import ./plan { Plan }
import ./shapes { Arc, Shape }

// A box, and the kinds to draw from it for each part of a network. One that's given twice is twice
// as likely.
pub data Mix { box: List<Shape>, sides: List<KindId>, corners: List<KindId>, inside: List<KindId> }

const arc = Arc { radius: 200.0, sweep: 90.0 }

// The straight is a little long, so some ways round are closed and some aren't.
pub const long_straights = Mix {
  box: [:straight(200.7), :curve(arc), :switch(:left, 200.0, arc), :switch(:right, 200.0, arc)],
  sides: [0, 3, 3],
  corners: [1],
  inside: [0, 1, 2, 3],
}

// Some are a little long, short or open, so errors may add up or cancel.
pub const uneven_pieces = Mix {
  box: [
    :straight(201.3),
    :straight(198.9),
    :curve(arc),
    :curve(Arc { ..arc, sweep: 89.8 }),
    :switch(:right, 200.0, arc),
    :switch(:left, 200.0, arc),
  ],
  sides: [0, 1, 4, 4],
  corners: [2, 2, 2, 3],
  inside: [0, 1, 2, 3, 4, 4, 5, 5],
}

fn one_of(edit rng: Rng, kinds: [KindId]) -> KindId {
  if kinds is [only] { only } else { kinds[rng.below(kinds.size)] }
}

// Each side is two pieces, and then comes a corner. `oldest` says which of those three is laid
// first.
pub fn random_oval(edit rng: Rng, mix: Mix, oldest: Int = 0) -> Plan {
  var plan = plan_of(Layout(mix.box.map(shape => Kind { name: "Piece", shape, owned: 40 })))
  kinds = List.filled_by(12, i => {
    one_of(edit rng, if (i + oldest) % 3 == 2 { mix.corners } else { mix.sides })
  })

  (first, last) = line(edit plan.layout, pose(-200.0 + 200.0 * F64(oldest), -400.0, 0.0), kinds)
  expect plan.layout.join(first, last)
  plan
}

// Each try adds a random piece to a random loose end, unless that would lead out of the oval.
pub fn add_inner_track(edit rng: Rng, edit plan: Plan, mix: Mix, tries: Int) {
  for _ in 0..tries {
    (ends, kind) = (plan.layout.loose_ends(), one_of(edit rng, mix.inside))
    if ends.is_empty() { return }
    routes = mix.box[kind].routes()
    (end, route) = (ends[rng.below(ends.size)], routes[rng.below(routes.size)])
    next = plan.layout.end_pose(end).then(mix.box[kind].advance(route))
    if next.at.max_abs_component() < 450.0 { _ = plan.extend(end, Step { kind, route }) }
  }
}
