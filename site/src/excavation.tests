import test_tabs { BrowserTab, css, wait }
import ./courtyard { Courtyard, Plot }
import ./ground { Bed }
import ./plane { point }
import ./player {
  color_on, crest_of, drag_along, lamp_place, open_floor, ringed_tiles, trace_and_lift,
}

with test_tabs

fn is_ringed(tab: BrowserTab, yard: Courtyard, bed: Bed) -> Bool {
  ringed_tiles(tab, yard) == [yard.ground.beds.find(bed) else panic("no tile has that bed")]
}

test "the roots are drawn where they grew, pale if they were found and red if they were missed" {
  yard = Courtyard(Plot {})
  tab = trace_and_lift([crest_of(yard, 0)])
  tab.set_frame_rate(4)
  wait(5s)
  found = color_on(tab, ".roots", crest_of(yard, 0)[8])
  missed = color_on(tab, ".roots", crest_of(yard, 1)[6])
  expect found.r > found.g > found.b and found.g > 140
  expect missed.r > missed.g + 40 and missed.g < 130

  top = yard.ground.beds.max_by(bed => bed.rise()) else panic("there are no tiles")
  labels = ["✓ {in_millimeters(top.rise())}", "missed", "missed", "missed", "missed", "too deep"]
  expect tab.texts(css(".excavation li")) == labels

  // Only the main root was found, so the ring is on the highest tile of all.
  expect is_ringed(tab, yard, top)
}

test "when two branches are found, the ring is on the crest of the shallower" {
  set_time_limit(120s)
  yard = Courtyard(Plot {})
  tab = trace_and_lift([crest_of(yard, 0), crest_of(yard, 2)])
  tab.set_frame_rate(4)
  wait(5s)
  top = yard.ground.beds.filter(bed => bed is :root(2, _)).max_by(bed => bed.rise())
    else panic("it has no tiles")
  expect tab.texts(css(".excavation li"))[2] == "✓ {in_millimeters(top.rise())}"
  expect is_ringed(tab, yard, top)
}

test "the tiles can be put back while they're still flying, to go over them with the lamp" {
  tab = trace_and_lift([[point(5, 5)]])
  tab.set_frame_rate(4)
  wait(1s)
  expect tab.is_visible(css(".roots")) and not tab.is_visible(css(".lamp"))
  tab.click("Your tracing")
  wait(4s)
  drag_along(tab, [point(10, 30)])
  expect not tab.is_visible(css(".roots")) and lamp_place(tab) == point(10, 30)
  tab.click("The roots")
  expect tab.is_visible("too deep")
}

test "the tiles don't fly up again when another tab saves another floor" {
  set_time_limit(120s)
  tab = trace_and_lift([[point(5, 5)]])
  tab.set_frame_rate(4)
  wait(5s)
  open_floor().click("Olive subtle")
  expect tab.is_visible("too deep")
}

test "no label covers another where the branches are crowded" {
  set_time_limit(120s)
  tab = open_floor("/?tree=olive&floor=7203")
  tab.set_reduced_motion(true)
  for button in ["Lift the tiles", "Lift them"] { tab.click(button) }

  wait(1s)
  labels = tab.bounding_boxes(css(".excavation li"))
  expect labels.size == 8
  for i, label in labels { expect not labels[..i].any(other => other.overlaps(label)) }
}

test "going from one lifted floor to another with fewer branches shows that floor's labels" {
  set_time_limit(120s)
  tab = open_floor()
  tab.set_reduced_motion(true)
  for button in ["Lift the tiles", "Lift them", "Cypress faint", "Lift the tiles", "Lift them"] {
    tab.click(button)
    wait(1s)
  }

  expect tab.count(css(".excavation li")) == 10
  tab.click("Fig bold")
  wait(1s)
  expect tab.count(css(".excavation li")) == 6
}
