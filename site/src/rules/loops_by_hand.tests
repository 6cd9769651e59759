// Compares the loops of random networks with driving round every circuit, and laying each one's
// pieces on a table of their own. The model is written from README.md's words.
import random { Rng }
import ./building { Step, take_up }
import ./drawn_networks { add_inner_track, long_straights, random_oval, uneven_pieces }
import ./fit { Misfit, Tolerance }
import ./geometry { origin }
import ./helpers { build_on, put, usual }
import ./layout { End, Layout, PieceId }
import ./loops { find_loops }
import ./offers { Offer }
import ./outcome { outcome_of }
import ./plan { Plan }
import ./sections { Joint, all_sections, tighten }
import ./shapes { Route }
import ./suggestions { suggest }
import ./trains { courses }

fn dead_end(layout: Layout) -> PieceId? {
  layout.pieces.keys().first_where(piece => layout.neighbors(piece).size == 1)
}

// A network with no dead ends. A few pieces are put back and laid again, so that any joint may be
// the last that was made.
fn random_network(edit rng: Rng) -> Plan {
  var plan = random_oval(edit rng, uneven_pieces)
  plan.tolerance = Tolerance { gap: 4, angle: 1 }
  for _ in 0..40 {
    add_inner_track(edit rng, edit plan, uneven_pieces, 10)
    if plan.layout.loose_ends().is_empty() { break }

    // Clearing dead ends away makes room for track that leads somewhere.
    while dead_end(plan.layout) is some(piece) { plan.layout.put_back(piece) }
  }

  for _ in 0..4 {
    piece = plan.layout.pieces.keys()[rng.below(plan.layout.pieces.size)]
    kind = plan.layout.pieces[piece].kind
    end = plan.layout.partners.get(End { piece, port: :entry }) else continue
    plan.layout.put_back(piece)
    expect plan.extend(end, helpers.forward(kind)) is not none
  }

  tighten(edit plan.layout)
  Plan {
    ..plan,
    tolerance: if rng.chance(0.7) { usual } else { Tolerance { gap: 1.2, angle: 0.3 } },
  }
}

// ## The model

data Judged { pieces: List<PieceId>, misfit: Misfit, is_closed: Bool }

// Lays a ring's pieces by themselves, from its worst joint round to that again.
fn judged(plan: Plan, joints: [Joint]) -> Judged {
  ranks = joints.map(it => {
    (it.misfit(plan.layout).strain(), [it.near.piece, it.far.piece].sorted().reversed())
  })

  worst = ranks.find_where(it => it == ranks.max()) else panic("a ring has joints")
  around = joints[worst..] + joints[..=worst]
  steps = List.filled_by(joints.size, i => Step {
    kind: plan.layout.pieces[around[i].far.piece].kind,
    route: Route { from: around[i].far.port, to: around[i + 1].near.port },
  })

  var alone = Layout(plan.layout.kinds.values())
  piece = put(edit alone, steps[0].kind, origin)
  last = build_on(edit alone, End { piece, port: steps[0].route.to }, steps[1..])
  misfit = Joint { near: last, far: End { piece, port: steps[0].route.from } }.misfit(alone)
  Judged {
    pieces: joints.map(it => it.far.piece).sorted(),
    misfit,
    is_closed: ([misfit] + joints.map(it => it.misfit(plan.layout))).all(it => {
      it.gap <= plan.tolerance.gap and it.angle <= plan.tolerance.angle
    }),
  }
}

fn drive_on(plan: Plan, so_far: [Joint], edit found: List<Judged>) {
  (home, way_in) = (so_far[0].near, so_far[so_far.size - 1].far)
  for near in plan.layout.ends_of(way_in.piece) {
    if (near.port == :entry) == (way_in.port == :entry) { continue }
    far = plan.layout.partners.get(near) else continue
    if near == home {
      found.push(judged(plan, so_far))
    } else if far.piece >= home.piece and so_far.all(it => it.far.piece != far.piece) {
      drive_on(plan, so_far + [Joint { near, far }], edit found)
    }
  }
}

// Each is driven from the entry of its oldest piece.
fn all_circuits(plan: Plan) -> List<Judged> {
  var found = List<Judged>()
  for near, far in plan.layout.partners {
    if near.port == :entry and far.piece > near.piece {
      drive_on(plan, [Joint { near, far }], edit found)
    }
  }

  found
}

// ## The comparison

test "a loop has the figures of its own pieces, and is closed just when it should be" (seed: u32) {
  var rng = random.new(seed)
  plan = random_network(edit rng)
  for ring in find_loops(plan.layout, plan.tolerance) {
    own = judged(plan, ring.joints)
    expect (ring.misfit, ring.is_closed) == (own.misfit, own.is_closed)
  }
}

fn expect_every_circuit_covered(plan: Plan) {
  (listed, circuits) = (find_loops(plan.layout, plan.tolerance), all_circuits(plan))
  on_circuits =
    listed.map(it => it.pieces().sorted()).filter(pieces => circuits.any(it => it.pieces == pieces))
  with_trains = courses(plan.layout, listed).map(course => {
    listed.first_where(ring => ring.lanes(plan.layout) == course.lanes)
      else panic("it isn't listed")
  })

  in_use = with_trains.flat_map(ring => ring.pieces())
  expect with_trains.all(ring => ring.is_closed) and Set.of(in_use).size == in_use.size
  for circuit in circuits {
    expect circuit.pieces.any(piece => on_circuits.any(it => it.has(piece)))
    expect not circuit.is_closed or circuit.pieces.any(piece => in_use.has(piece))
  }
}

test "every circuit is listed or shares track with one that is, and so for trains" (seed: u32) {
  var rng = random.new(seed)
  expect_every_circuit_covered(random_network(edit rng))
}

test "that also holds with dead ends, and straights that are all a little long" (seed: u32) {
  var rng = random.new(seed)
  var plan = random_oval(edit rng, long_straights)
  add_inner_track(edit rng, edit plan, long_straights, 100)
  expect_every_circuit_covered(plan)
}

test "a circuit that's added is the best of those that share no track with an earlier one" (
  seed: u32,
) {
  var rng = random.new(seed)
  plan = random_network(edit rng)
  listed = find_loops(plan.layout, plan.tolerance)
  for i in all_sections(plan.layout).sum(it => it.seams.size)..listed.size {
    taken = listed[..i].filter(it => it.form() == :circuit).flat_map(it => it.pieces())
    free = all_circuits(plan).filter(it => it.pieces.all(piece => not taken.has(piece)))
    expect free.any(it => it.pieces == listed[i].pieces().sorted())
    expect free.map(it => (not it.is_closed, it.misfit.strain())).min() == listed[i].rank()
  }
}

test "a joint that's beyond the tolerance keeps a loop of its own, which isn't closed" (seed: u32) {
  var rng = random.new(seed)
  plan = random_network(edit rng)
  listed = find_loops(plan.layout, plan.tolerance)
  for i, seam in all_sections(plan.layout).flat_map(it => it.seams) {
    if plan.tolerance.allows(seam.misfit(plan.layout)) { continue }
    expect not listed[i].is_closed and listed[i].misfit == seam.misfit(plan.layout)
  }
}

test "a run that completes a circuit gives that circuit's figures, before and after" (seed: u32) {
  set_time_limit(120s)
  var rng = random.new(seed)
  var plan = random_network(edit rng)
  piece = plan.layout.pieces.keys()[rng.below(plan.layout.pieces.size)]
  var ends = plan.layout.ends_of(piece).filter_map(end => plan.layout.partners.get(end))
  rng.shuffle(edit ends)
  [from, to, ..] = ends else return
  take_up(edit plan.layout, [piece])
  for kind in plan.layout.kinds.keys() {
    expect plan.layout.set_owned(kind, plan.layout.laid(kind) + 1)
  }

  for closure in suggest(plan, from, to).closures.filter(it => it.fits) {
    var after = copy plan
    tip = closure.lay(edit after.layout, plan.tolerance) else panic("it can't be laid")
    outcome = outcome_of(plan.layout, after.layout, Joint { near: tip, far: to }, plan.tolerance)
    on_card = Offer.suggestion(closure).loop_for_card(plan).map(it => (it.misfit, it.is_closed))
    if outcome is :completed(ring) {
      expect (ring.misfit, ring.is_closed) == (on_card else (closure.misfit, true))
    }

    new = all_circuits(after)
      .filter(it => not all_circuits(plan).any(old_one => old_one.pieces == it.pieces))
    listed = find_loops(after.layout, plan.tolerance).map(it => it.pieces().sorted())
    choices = if new.any(it => listed.has(it.pieces)) {
      new.filter(it => listed.has(it.pieces))
    } else {
      new
    }

    if choices.map(it => (not it.is_closed, it.misfit.strain())).min() is some(best) {
      expect outcome is :completed(ring)
        and ring.rank() == best
        and choices.any(it => it.pieces == ring.pieces().sorted() and it.misfit == ring.misfit)
    }
  }
}
