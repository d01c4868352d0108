// A root that runs down the floor at `x`, and whose push reaches two tiles to each side.
fn straight(x: F64, push: F64) -> Branch {
  Branch {
    nodes: List.filled_by(21, i => Node {
      at: point(x, F64(i) / 2.0),
      angle: 0.0,
      radius: 2.0,
      push,
    }),
  }
}

test "a root pushes most at its middle, less on its flanks, and not at all beyond them" {
  branches = [straight(10.0, 2000.0)]
  expect bed_at(branches, point(10, 5)) == :root(0, 2000)
  expect bed_at(branches, point(11, 5)) == :root(0, 1500)
  expect bed_at(branches, point(12.1, 5)) == :bare
}

test "where two branches meet, a tile belongs to the one that pushes harder" {
  expect bed_at([straight(10.0, 500.0), straight(11.0, 2000.0)], point(10, 5)) == :root(1, 1500)
}

test "a tile on a root's flank slopes up toward it" {
  moved = heave(:root(0, 1500), [straight(10.0, 2000.0)], point(11, 5)) else panic("it's raised")
  expect moved.slope.x.is_near(-0.04, 0.0001) and moved.slope.y.is_near(0.0, 0.0001)
}
