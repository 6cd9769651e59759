import ./building { pull_apart, snap, take_up }
import ./clearance { find_scrapes }
import ./fit { perfect }
import ./helpers {
  empty_table, fork, forward, found_by_checks, line, long, plan_of, put, quarter, short,
}
import ./loops { find_loops }
import ./overlaps { find_overlaps }
import ./sections { section_of, turn }
import ./suggestions { suggest }

// The numbers pick from whatever there is at the time.
type Edit =
  | add(end: u8, kind: u8, route: u8)
  | take_up(u8)
  | uncouple(u8)
  | turn(u8)
  | snap(u8)
  | close(from: u8, to: u8, closure: u8)

fn pick<T: Copy + Owned>(items: [T], number: u8) -> T? {
  items.get(Int(number) % max(1, items.size))
}

fn apply(edit plan: Plan, change: Edit) {
  (ends, pieces) = (plan.layout.loose_ends(), plan.layout.pieces.keys())
  match change {
    :add(end, number, route) => {
      kind = pick(plan.layout.kinds.keys(), number) else return
      step = Step { kind, route: pick(plan.layout.kinds[kind].shape.routes(), route) else return }
      _ = if pick(ends, end) is some(from) {
        plan.extend(from, step)
      } else {
        plan.start_line(step)
      }
    }
    :take_up(piece) => take_up(edit plan.layout, [pick(pieces, piece) else return])
    :uncouple(piece) => pull_apart(edit plan.layout, pick(pieces, piece) else return)
    :turn(piece) => {
      section = section_of(plan.layout, pick(pieces, piece) else return).pieces()
      turn(edit plan.layout, section, F64(piece))
    }
    :snap(piece) => {
      section = section_of(plan.layout, pick(pieces, piece) else return).pieces()
      snap(edit plan.layout, section, 500.0, plan.tolerance)
    }
    :close(from, to, closure) =>
      close(edit plan, pick(ends, from) else return, pick(ends, to) else return, closure)
  }
}

// A suggestion can always be laid, and joins the ends just when it said that it would.
fn close(edit plan: Plan, from: End, to: End, number: u8) {
  if from == to { return }
  closure = pick(suggest(plan, from, to).closures, number) else return
  if closure.fits { expect closure.obstacle == found_by_checks(plan, closure) }

  tip = closure.lay(edit plan.layout, plan.tolerance)
  expect tip is not none and (plan.layout.partners.get(to) == tip) == closure.fits
}

test "whatever is done to an oval, track stays rigid and every loop is found" (
  changes: List<Edit>,
) {
  var plan = plan_of(empty_table())
  (first, last) = line(edit plan.layout, pose(900.0, 500.0, 0.0), [
    fork,
    long,
    quarter,
    quarter,
    short,
    short,
    fork,
    quarter,
    quarter,
  ])
  expect plan.layout.join(first, last)

  for change in changes {
    apply(edit plan, change)
    layout = plan.layout
    sections = all_sections(layout)
    expect sections.all(section => section.links.all(link => link.misfit(layout) == perfect))

    // Euler's formula says how many independent loops there are. One more is listed only as a
    // circuit that isn't closed, where none of those is a circuit.
    found = find_loops(layout, plan.tolerance)
    count = layout.partners.size / 2 - layout.pieces.size + sections.size
    expect found.size >= count and found[count..].all(extra => {
      sharing = found.filter(ring => ring.pieces().any(piece => extra.pieces().has(piece)))
      not extra.is_closed and sharing.filter(ring => ring.form() == :circuit) == [extra]
    })

    for ring in found {
      for i, joint in ring.joints {
        expect layout.partners.get(joint.near) == joint.far
        expect joint.far.piece == ring.joints[(i + 1) % ring.joints.size].near.piece
      }
    }
  }

  expect json.try_decode<Plan>(json.encode(plan)) == plan
}

test "a new line isn't started with other track ending against its side" {
  var plan = plan_of(empty_table())
  _ = put(edit plan.layout, long, pose(1300.0, 40.0, 90.0))
  expect plan.start_line(forward(long)) is not none
  expect find_overlaps(plan.layout, plan.scale) == []
}

test "a joint that a file has pulled open is pushed home, so it can't hide a loop's error" {
  var plan = plan_of(empty_table())
  (first, last) = line(edit plan.layout, pose(1000.0, 100.0, 0.0), [
    quarter,
    quarter,
    short,
    short,
    quarter,
    quarter,
  ])

  // The gap is really 199 mm, but this makes it look as if a Long would fit exactly.
  slide(edit plan.layout, [last.piece], geometry.point(-1.0, 0.0))

  var opened = read_plan(json.encode(plan)) else panic("it was refused")
  best = suggest(opened, last, first).closures[0]
  expect best.misfit.gap == 1.00
  expect best.lay(edit opened.layout, opened.tolerance) is not none
  expect find_loops(opened.layout, opened.tolerance).map(ring => ring.misfit) == [best.misfit]
}

test "a file that leaves no numbers for new pieces is refused" {
  saved = json.encode(plan_of(empty_table()))
  expect read_plan(saved) is not none
  expect read_plan(saved.replace(`"next_id":4`, `"next_id":` + "{Int.max_value()}")) is none
}

// As Save wrote it: a Fork with a Quarter on its straight leg.
const saved_file = [
  `{"table":{"width":3000,"depth":2000},"scale":"ho","tolerance":{"gap":2.00,"angle":1.00},`,
  `"car":{"length":300,"width":36,"trucks":224},"layout":{"kinds":[`,
  `[0,{"name":"Long","shape":{"straight":200},"owned":10}],`,
  `[1,{"name":"Short","shape":{"straight":99.5},"owned":4}],`,
  `[2,{"name":"Quarter","shape":{"curve":{"radius":400,"sweep":90}},"owned":8}],`,
  `[3,{"name":"Fork","shape":{"switch":["right",200,{"radius":400,"sweep":90}]},"owned":2}]],`,
  `"pieces":[[4,{"kind":3,"pose":{"at":{"x":800,"y":100},"heading":0}}],`,
  `[5,{"kind":2,"pose":{"at":{"x":1000,"y":100},"heading":0}}]],`,
  `"partners":[[{"piece":4,"port":"exit"},{"piece":5,"port":"entry"}],`,
  `[{"piece":5,"port":"entry"},{"piece":4,"port":"exit"}]],"next_id":6}}`,
].join("")

test "a saved file opens as it was" {
  var layout = empty_table()
  _ = line(edit layout, pose(800.0, 100.0, 0.0), [fork, quarter])
  expect read_plan(saved_file) == plan_of(layout)
}

test "whichever number in a file is damaged, it's refused or can be worked on" {
  number =
    each("0", "-1", "1e-300", "9999999", "1e300", "9223372036854775807", "-9223372036854775808")
  digits = ascii_set("0123456789.")
  for at in 1..saved_file.size {
    if not digits.has(saved_file[at]) or digits.has(saved_file[at - 1]) { continue }
    damaged = "{saved_file[..at]}{number}{saved_file[saved_file.bytes.skip(at, digits)..]}"
    var plan = read_plan(damaged) else continue

    expect plan.start_line(forward(quarter)) is not none
    for change in [Edit.add(0, 0, 0), :close(0, 1, 0), :turn(7), :snap(2), :take_up(0)] {
      apply(edit plan, change)
    }

    _ = find_scrapes(plan.layout, plan.car)
    expect read_plan(json.encode(plan)) is not none
  }
}
