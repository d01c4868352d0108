import test_tabs { css }
import ./courtyard { Plot }
import ./player { lift_with, tiles_where }

test "every tile over a root comes up, and no two labels touch" {
  yard = Courtyard(Plot { tree: :cypress, number: each(1..7) })
  for i, is_lifted in lifted_tiles(yard) { expect is_lifted or yard.ground.beds[i] == :bare }

  places = label_places(yard.branches)
  for i, place in places { expect places[..i].all(other => are_apart(place, other)) }
}

test "each label finds a place on its own branch, on crowded floors of every tree" {
  (tree, number): (roots.Tree, courtyard.FloorNumber) =
    each((:cypress, 9575), (:cypress, 6772), (:olive, 5291), (:olive, 1943), (:fig, 4263))
  yard = Courtyard(Plot { tree, number })
  for i, place in label_places(yard.branches) {
    gaps = yard.branches.map(
      it => it.nodes.map(node => distance(node.at, place)).min_by(gap => gap) else 99.0
    )
    expect gaps[i] <= 3.0 and gaps.all(gap => gap >= gaps[i])
  }
}

test "the widest label fits the room that it's given, on a laptop and on a phone" with test_tabs {
  set_time_limit(120s)
  yard = Courtyard(Plot {})
  tab = lift_with(yard, tiles_where(yard, bed => bed is :root(0, _)))
  expect tab.texts(css(".excavation li"))[0].starts_with("✓")
  for width in [1280, 390] {
    tab.resize(width, 800)
    tile = tab.bounding_box(css(".floor")).width / floor_width
    for label in tab.bounding_boxes(css(".excavation li")) {
      expect label.width <= label_width * tile and label.height <= label_height * tile
    }
  }
}
