import ./courtyard { Plot }

test "every tile over a root comes up, and no two labels touch" {
  yard = Courtyard(Plot { tree: :cypress, number: each(1..7) })
  for i, is_lifted in lifted_tiles(yard) { expect is_lifted or yard.ground.beds[i] == :bare }

  places = label_places(yard.branches)
  for i, place in places { expect places[..i].all(other => are_apart(place, other)) }
}

test "each label finds a place on its own branch, on crowded floors of every tree" {
  (tree, number): (roots.Tree, courtyard.FloorNumber) =
    each((:cypress, 9575), (:cypress, 6772), (:olive, 5291), (:olive, 1943), (:fig, 4263))
  yard = Courtyard(Plot { tree, number })
  for i, place in label_places(yard.branches) {
    gaps = yard.branches.map(
      it => it.nodes.map(node => distance(node.at, place)).min_by(gap => gap) else 99.0
    )
    expect gaps[i] <= 3.0 and gaps.all(gap => gap >= gaps[i])
  }
}
