import ./building { attach }
import ./geometry { pose }
import ./helpers { empty_table, exit_of, fork, long, put, quarter, short }
import ./layout { End, Kind }

// The slow way: really lay every chain, a piece at a time.
fn every_chain(layout: Layout, end: End, size: Int) -> List<(List<Step>, Pose)> {
  if size == 0 { return [([], layout.end_pose(end))] }

  var found = List<(List<Step>, Pose)>()
  for kind, details in layout.kinds {
    for route in details.shape.routes() {
      var trial = layout
      step = Step { kind, route }
      tip = attach(edit trial, end, step) else continue
      for (rest, last) in every_chain(trial, tip, size - 1) { found.push(([step] + rest, last)) }
    }
  }

  found
}

fn has_short_before_long(steps: [Step]) -> Bool {
  for i in 1..steps.size {
    if steps[i - 1].kind == short and steps[i].kind == long { return true }
  }

  false
}

test "it finds just the chains that laying every one would" {
  var layout = empty_table()
  start = exit_of(put(edit layout, long, pose(-200.0, 0.0, 0.0)))
  expect layout.set_owned(long, 3) and layout.set_owned(quarter, 3) and layout.set_owned(fork, 1)

  size = each(0..=6)
  all = every_chain(layout, start, size).filter(((steps, _)) => not has_short_before_long(steps))
  chains = Chains(layout)
  for i in 0..12 {
    aim = all[i * all.size / 12].1
    target = Pose {
      at: aim.at + geometry.direction(F64(i) * 30.0) * 24.5,
      heading: aim.heading - 9.0,
    }

    expected = all.filter(((_, end)) => {
      distance(end.at, target.at) <= 25.0
        and turn_between(end.heading, target.heading).abs() <= 10.0
    })

    var found = List<List<Step>>()
    chains.each_reaching(
      target,
      size,
      Window { gap: 25.0, angle: 10.0 },
      (steps, _, _) => found.push(steps),
    )
    expect found.size == expected.size and found.size > 0
    expect expected.all(((steps, _)) => found.has(steps))
  }
}

test "a huge box is searched less deeply, and says so" {
  expect Chains(empty_table()).longest() == 6
  kinds = List.filled_by(60, i => Kind { name: "S", shape: :straight(F64(i + 20)), owned: 5 })
  expect Chains(Layout(kinds + kinds)).longest() == 4
}
