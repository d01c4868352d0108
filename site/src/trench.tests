import ./courtyard { Plot }

test "every tile over a root comes up, and no two labels touch" {
  yard = Courtyard(Plot { tree: :cypress, number: each(1..7) })
  for i, is_lifted in lifted_tiles(yard) { expect is_lifted or yard.ground.beds[i] == :bare }

  places = label_places(yard.branches)
  for i, place in places { expect places[..i].all(other => are_apart(place, other)) }
}
