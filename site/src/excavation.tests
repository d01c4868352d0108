import test_tabs { BrowserTab, css, wait }
import ./courtyard { Courtyard, Plot }
import ./ground { Bed }
import ./plane { Point, distance, point }
import ./player {
  center_view, click_zoom, color_on, credit, crest_of, drag_along, lamp_place, lift_unchalked,
  lift_with, open_floor, ringed_tiles, trace_and_lift, view_edges,
}

with test_tabs

fn is_ringed(tab: BrowserTab, yard: Courtyard, bed: Bed) -> Bool {
  ringed_tiles(tab, yard) == [yard.ground.beds.find(bed) else panic("no tile has that bed")]
}

test "the roots are drawn where they grew, pale if they were found and red if they were missed" {
  yard = Courtyard(Plot {})
  tab = trace_and_lift([crest_of(yard, 0)])
  tab.set_frame_rate(4)
  wait(5s)
  found = color_on(tab, ".roots", crest_of(yard, 0)[8])
  missed = color_on(tab, ".roots", crest_of(yard, 1)[6])
  expect found.r > found.g > found.b and found.g > 140
  expect missed.r > missed.g + 40 and missed.g < 130

  top = yard.ground.beds.max_by(bed => bed.rise()) else panic("there are no tiles")
  labels = ["✓ {in_millimeters(top.rise())}", "missed", "missed", "missed", "missed", "too deep"]
  expect tab.texts(css(".excavation li")) == labels

  // Only the main root was found, so the ring is on the highest tile of all.
  expect is_ringed(tab, yard, top)
}

test "when two branches are found, the ring is on the crest of the shallower" {
  set_time_limit(120s)
  yard = Courtyard(Plot {})
  tab = trace_and_lift([crest_of(yard, 0), crest_of(yard, 2)])
  tab.set_frame_rate(4)
  wait(5s)
  top = yard.ground.beds.filter(bed => bed is :root(2, _)).max_by(bed => bed.rise())
    else panic("it has no tiles")
  expect tab.texts(css(".excavation li"))[2] == "✓ {in_millimeters(top.rise())}"
  expect is_ringed(tab, yard, top)
}

test "the tiles can be put back while they're still flying, to go over them with the lamp" {
  tab = trace_and_lift([[point(5, 5)]])
  tab.set_frame_rate(4)
  wait(1s)
  expect tab.is_visible(css(".roots")) and not tab.is_visible(css(".lamp"))
  tab.click("Your tracing")
  wait(4s)
  drag_along(tab, [point(10, 30)])
  expect not tab.is_visible(css(".roots")) and lamp_place(tab) == point(10, 30)
  tab.click("The roots")
  expect tab.is_visible("too deep")
}

test "the tiles don't fly up again when another tab saves another floor" {
  set_time_limit(120s)
  tab = trace_and_lift([[point(5, 5)]])
  tab.set_frame_rate(4)
  wait(5s)
  open_floor().click("Olive subtle")
  expect tab.is_visible("too deep")
}

test "no label covers another where the branches are crowded" {
  set_time_limit(120s)
  tab = open_floor("/?tree=olive&floor=7203")
  tab.set_reduced_motion(true)
  lift_unchalked(tab)
  wait(1s)
  labels = tab.bounding_boxes(css(".excavation li"))
  expect labels.size == 8
  for i, label in labels { expect not labels[..i].any(other => other.overlaps(label)) }
}

test "going from one lifted floor to another with fewer branches shows that floor's labels" {
  set_time_limit(120s)
  tab = open_floor()
  tab.set_reduced_motion(true)
  lift_unchalked(tab)
  wait(1s)
  tab.click("Cypress faint")
  lift_unchalked(tab)
  wait(1s)
  expect tab.count(css(".excavation li")) == 10
  tab.click("Fig bold")
  wait(1s)
  expect tab.count(css(".excavation li")) == 6
}

// Where the middle of a label is on the floor, and its size in pixels.
fn label_at(tab: BrowserTab, index: Size) -> (Point, Point) {
  (floor, box) = (tab.bounding_box(css(".floor")), tab.bounding_boxes(css(".excavation li"))[index])
  [left, right, top, _] = view_edges(tab) else panic("a view has four edges")
  middle = point(box.x + box.width / 2.0 - floor.x, box.y + box.height / 2.0 - floor.y)
  (point(left, top) + middle * ((right - left) / floor.width), point(box.width, box.height))
}

test "zoomed in, the roots are drawn afresh, and a label keeps its place and its size" {
  set_time_limit(120s)
  yard = Courtyard(Plot {})
  tab = lift_with(yard, [0])
  (place, size) = label_at(tab, 4)
  click_zoom(tab, "Zoom in", 2)
  center_view(tab, place)
  expect distance(label_at(tab, 4).0, place) < 0.05 and distance(label_at(tab, 4).1, size) < 0.1

  crest = crest_of(yard, 1)[6]
  center_view(tab, crest)
  wait(40ms)
  stretched = List.filled_by(9, i => color_on(tab, ".roots", crest + point(0.1 * F64(i), 0)))
  wait(200ms)
  fresh = List.filled_by(9, i => color_on(tab, ".roots", crest + point(0.1 * F64(i), 0)))
  expect fresh != stretched
  for copper in [stretched[0], fresh[0]] { expect copper.r > copper.g + 40 and copper.g < 130 }
}

test "zooming in while the tiles are flying shows the roots at once" {
  tab = trace_and_lift([[point(5, 5)]])
  wait(200ms)
  expect tab.count(css(".excavation li")) == 0
  click_zoom(tab, "Zoom in", 1)
  expect tab.count(css(".excavation li")) == 6
}

fn distance_to_branch(yard: Courtyard, branch: Size, at: Point) -> F64 {
  gaps = yard.branches[branch].nodes.map(node => distance(node.at, at))
  gaps.min_by(gap => gap) else panic("a branch has no nodes")
}

test "on the most crowded floors, each label is beside its own branch" {
  set_time_limit(120s)
  yard = Courtyard(Plot { tree: :cypress, number: each(4470, 4213, 8168) })
  tab = open_floor("/?tree=cypress&floor={yard.plot.number}")
  tab.set_reduced_motion(true)
  lift_unchalked(tab)
  wait(1s)
  if yard.plot.number == 4470 {
    expect credit(tab) == ["0", "0 of 9", "None"] and tab.texts(css(".missed dd")) == ["202"]
  }

  labels = tab.bounding_boxes(css(".excavation li"))
  expect labels.size == 10 and tab.texts(css(".excavation li"))[9] == "too deep"
  for i, label in labels {
    expect distance_to_branch(yard, i, label_at(tab, i).0) <= 3.0
    expect not labels[..i].any(other => other.overlaps(label))
  }
}
