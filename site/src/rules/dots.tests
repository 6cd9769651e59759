import ./geometry { point }
import ./helpers { entry_of }

// The pieces whose ends are chosen after each of some clicks on one place.
fn clicks(start: [Int], under: [Int], count: Int) -> List<List<Int>> {
  var chosen = start.map(entry_of), seen = List<List<Int>>()
  for _ in 0..count {
    chosen = after_click(chosen, under.map(entry_of))
    seen.push(chosen.map(end => end.piece))
  }

  seen
}

test "a dot by itself is chosen and let go, and a third end starts a new pair" {
  expect clicks([], [1], 2) == [[1], []]
  expect clicks([7], [1], 2) == [[7, 1], [7]]
  expect clicks([7, 8], [1], 1) == [[1]]
  expect clicks([1, 8], [1], 1) == [[8]]
}

test "dots that coincide are chosen in turn" {
  expect clicks([], [1, 2], 3) == [[1], [1, 2], []]
  expect clicks([2], [1, 2], 1) == [[2, 1]]
  expect clicks([7], [1, 2], 2) == [[7, 1], [2]]
  expect clicks([], [1, 2, 3, 4], 5) == [[1], [1, 2], [3], [3, 4], [1]]
}

// Dots in a square of four pixels, each of which is 5 mm wide.
type Crowd = List<(u8, u8)> where 1 <= it.size <= 8

test "a click on its pixel reaches any dot in a crowd, and one that's apart at once" (
  crowd: Crowd,
  earlier: List<u8>,
) {
  dots = List.filled_by(crowd.size, i => {
    Dot { end: entry_of(i), at: point(F64(crowd[i].0), F64(crowd[i].1)) / 12.75 }
  })

  for dot in dots {
    aim = Aim { at: (dot.at / 5.0).map(F64.round) * 5.0, pixel: 5.0 }
    var chosen = List<End>(), clicks_left = dots.count(it => distance(it.at, dot.at) < 15.0)
    for number in earlier { chosen = after_click(chosen, [entry_of(Int(number) % 10)]) }
    while not chosen.has(dot.end) {
      expect clicks_left > 0
      clicks_left -= 1
      chosen = after_click(chosen, aim.ends(dots))
    }
  }
}
