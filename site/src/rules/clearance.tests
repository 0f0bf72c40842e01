const shelf = Edge { from: Point { x: 10, y: 10 }, to: Point { x: 20, y: 10 } }

fn leg(x: Int, y: Int, to_x: Int, to_y: Int, scale: Int = 1) -> Leg {
  Leg { start: Point { x, y }, end: ExactPoint { x: to_x, y: to_y, scale } }
}

test "a leg is stopped by an edge that it crosses, ends on or grazes" {
  expect not leg(15, 0, 15, 20).clears(shelf)
  expect not leg(15, 0, 15, 10).clears(shelf)
  expect not leg(0, 0, 20, 20).clears(shelf)
  expect not leg(0, 10, 12, 10).clears(shelf)
}

test "a leg clears an edge that it misses by a hair, or only points at" {
  expect leg(0, 0, 19_999, 20_000, scale: 1000).clears(shelf)
  expect leg(15, 0, 15_000, 9_999, scale: 1000).clears(shelf)
  expect leg(0, 10, 9, 10).clears(shelf)
}

fn percent_gone(way: Leg, half: Half) -> Int? {
  way.first_touch(half, shelf).map(share => 100 * share.part / share.whole)
}

test "where sound first touches an edge depends on which way it's going" {
  expect Half.all.map(half => percent_gone(leg(15, 0, 150, 400, scale: 10), half)) == [25, 75]
  expect Half.all.map(half => percent_gone(leg(5, 0, 5, 40), half)) == [none, none]

  // These run along the shelf, and so meet it at one end, unless they set out on it.
  expect Half.all.map(half => percent_gone(leg(0, 10, 50, 10), half)) == [20, 60]
  expect Half.all.map(half => percent_gone(leg(0, 10, 16, 10), half)) == [62, 0]
}

type Small = Int where 0 <= it <= 4

// On so small a grid, two segments that touch do so at a fraction whose denominator is at most 32.
fn touches(from: Point, to: Point, edge: Edge) -> Bool {
  for steps in 1..=32 {
    for step in 0..=steps {
      x = (steps - step) * from.x + step * to.x
      y = (steps - step) * from.y + step * to.y
      place = ExactPoint { x, y, scale: steps }
      is_between = 0 <= edge.exact_reach_of(place) <= edge.squared_length() * steps
      if edge.exact_height_of(place) == 0 and is_between { return true }
    }
  }

  false
}

test "a leg is only stopped by an edge that it really touches" (xs: [Small; 4], ys: [Small; 4]) {
  points = List.filled_by(4, i => Point { x: xs[i], y: ys[i] })
  if points[2] == points[3] { return }
  edge = Edge { from: points[2], to: points[3] }
  expect Leg { start: points[0], end: points[1].exact() }.clears(edge)
    == not touches(points[0], points[1], edge)
}
