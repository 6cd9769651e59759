import ./fit { perfect }
import ./geometry { pose }
import ./helpers { empty_table, entry_of, exit_of, fork, line, long, plan_of, put, quarter, short }
import ./layout { Kind }
import ./loops { find_loops }

// An oval that lacks one 200 mm straight.
fn open_oval() -> (Plan, End, End) {
  var layout = empty_table()
  (first, last) =
    line(edit layout, pose(1000.0, 100.0, 0.0), [quarter, quarter, long, quarter, quarter])
  (plan_of(layout), last, first)
}

// Two straights, with the second `gap` beyond the first and turned by `angle`.
fn two_straights(gap: F64, angle: F64) -> (Plan, End, End) {
  var layout = empty_table()
  a = put(edit layout, long, pose(100.0, 500.0, 0.0))
  b = put(edit layout, long, pose(300.0 + gap, 500.0, angle))
  (plan_of(layout), exit_of(a), entry_of(b))
}

fn summary(plan: Plan, from: End, to: End) -> List<Text> {
  suggest(plan, from, to).closures.map(it => {
    names = it.parts().map(kind => plan.layout.kinds[kind].name).join(" ")
    "{names}: {it.misfit.gap} {it.misfit.angle} {if it.fits { "fits" } else { "misses" }}"
  })
}

test "the shortest come first, and plain track before a switch" {
  (plan, from, to) = open_oval()
  expect summary(plan, from, to)
    == ["Long: 0.00 0.00 fits", "Fork: 0.00 0.00 fits", "Short Short: 1.00 0.00 fits"]
}

test "pieces that are already on the table aren't offered" {
  var (plan, from, to) = open_oval()
  expect plan.layout.set_owned(long, 1) and plan.layout.set_owned(fork, 0)
  expect summary(plan, from, to) == ["Short Short: 1.00 0.00 fits"]
  expect plan.layout.set_owned(short, 1)
  expect summary(plan, from, to) == []
}

test "laying a closure that fits closes the loop, with the error that it showed" {
  var (plan, from, to) = open_oval()
  closure = suggest(plan, from, to).closures[each(0..3)]
  expect closure.lay(edit plan.layout, plan.tolerance) is not none
  expect find_loops(plan.layout, plan.tolerance).map(it => (it.is_closed, it.misfit))
    == [(true, closure.misfit)]
}

test "a near miss is laid, but isn't joined" {
  var (plan, from, to) = two_straights(99.5, 3.0)
  expect summary(plan, from, to) == ["Short: 0.00 3.00 misses"]
  closure = suggest(plan, from, to).closures[0]
  expect closure.lay(edit plan.layout, plan.tolerance) is some(tip) and plan.layout.is_loose(tip)
  expect plan.layout.is_loose(to) and plan.layout.spare(short) == 3
}

test "ends that already meet need no pieces, right up to the widest tolerance" {
  var (plan, from, to) = two_straights(20.0, 10.0)
  plan.tolerance = Tolerance { gap: 20, angle: 10 }
  expect summary(plan, from, to) == [": 20.00 10.00 fits"]
}

test "the two ends of one tiny piece aren't offered to each other" {
  var layout = Layout([Kind { name: "Tiny", shape: :straight(1.0), owned: 1 }])
  tiny = put(edit layout, 0, pose(100.0, 100.0, 0.0))
  expect summary(plan_of(layout), exit_of(tiny), entry_of(tiny)) == []
}

test "a closure that's in trouble says why, and comes after those that aren't" {
  var (plan, from, to) = two_straights(200.0, 0.0)
  obstacle = each(Obstacle.table_edge, :other_track)
  match obstacle {
    :table_edge => {
      plan.table.depth = 600
      sections.slide(edit plan.layout, [from.piece, to.piece], geometry.point(0.0, -200.0))
    }
    :other_track => for y in [300.0, 700.0] {
      _ = line(edit plan.layout, pose(100.0, y, 0.0), [long; 3])
    }
  }

  found = suggest(plan, from, to).closures.map(it => (it.parts()[0], it.obstacle))
  expect found == [(long, none), (short, none), (fork, some(obstacle))]
}

test "a crowded box still yields a closure of six at the very edge of the tolerance" {
  var (plan, from, to) = two_straights(1202.0, 1.0)
  for i in 0..50 {
    plan.layout.add_kind(Kind { name: "Filler", shape: :straight(F64(i + 20)), owned: 6 })
  }

  expect plan.layout.set_owned(fork, 0) and Chains(plan.layout).is_crowded(6)
  expect summary(plan, from, to) == ["Long Long Long Long Long Long: 2.00 1.00 fits"]
}

test "a longer closure is listed after four short ones only if it fits better" {
  var (plan, from, to) = two_straights(199.0, 0.0)
  for extra in [0.2, 0.4, 0.6, 0.8] {
    plan.layout.add_kind(Kind { name: "Near", shape: :straight(199.0 + extra), owned: 1 })
  }

  for length in [100.0, 33.0] {
    plan.layout.add_kind(Kind { name: "Bit", shape: :straight(length), owned: 3 })
  }

  expect plan.layout.set_owned(short, 0)
  gaps = suggest(plan, from, to).closures.map(it => "{it.steps.size}: {it.misfit.gap}")
  expect gaps == ["1: 0.20", "1: 0.40", "1: 0.60", "2: 1.00", "4: 0.00"]
}
