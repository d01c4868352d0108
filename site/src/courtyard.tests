import ./strokes { tiles_along }

test "a plot always gives the same courtyard, and another plot gives other roots" {
  first = Courtyard(Plot {})
  expect Courtyard(Plot {}).slabs == first.slabs
  expect Courtyard(Plot { number: 5 }).branches != first.branches
}

test "the tiles that have moved are exactly those that can be missed" {
  yard = Courtyard(Plot { tree: each(Tree.fig, Tree.olive, Tree.cypress), number: each(1, 2) })
  tiles = mosaic.tiles(yard.plot.scene())
  rootless = settle(tiles, List.filled(tiles.size, Bed.bare), [])
  for i, verdict in scoring.verdicts(yard.ground.beds, Set()) {
    expect (yard.slabs[i] != rootless[i]) == (verdict == :missed)
  }
}

expect Plot { tree: :olive, number: 9999 }.next() == Plot { tree: :olive, number: 1 }

test "one stroke along each branch scores at least 85, and chalk everywhere at most 30" {
  set_time_limit(120s)
  yard = Courtyard(Plot {
    tree: each(Tree.fig, Tree.olive, Tree.cypress),
    number: each(1, 2, 3, 4, 9999),
  })

  nodes = yard.branches.flat_map(branch => branch.nodes)
  traced: Chalk =
    Set.of(nodes.flat_map(node => tiles_along(yard, node.at, node.at)).map(it => Int(it)))
  expect scoring.score(yard.ground.beds, traced) >= 85
  expect scoring.score(yard.ground.beds, Set.of(List.filled_by(yard.slabs.size, i => i))) <= 30
}
