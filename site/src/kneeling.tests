import test_tabs { BrowserTab, css, open_blank_tab, wait }
import ./plane { Point, distance, point }
import ./player {
  center_view, chalk_count, click_zoom, exact_lamp_place, is_viewing, open_floor, open_phone,
  point_to, press_plan, view_edges, wheel_in_over,
}

with test_tabs

// Where something is drawn on the plan, as a place on the floor.
fn on_plan(tab: BrowserTab, selector: Str) -> Point {
  (plan, box) = (tab.bounding_box(css(".plan svg")), tab.bounding_box(css(selector)))
  middle = point(box.x + box.width / 2.0 - plan.x, box.y + box.height / 2.0 - plan.y)
  middle * (floor_width / plan.width)
}

test "while zoomed in, the plan shows the zoom, the view, the lamp and the tree, and no more" {
  tab = open_floor()
  expect not tab.is_visible(css(".plan"))
  click_zoom(tab, "Zoom in", 1)
  expect tab.texts(css(".plan")) == ["2×"]
  click_zoom(tab, "Zoom in", 1)
  expect tab.texts(css(".plan")) == ["4×"] and tab.count(css(".plan svg *")) == 3
  expect ["x", "y", "width", "height"].filter_map(it => tab.attribute(css(".plan-view"), it))
    == ["15.75", "15.75", "10.5", "10.5"]
  expect distance(on_plan(tab, ".plan-lamp"), exact_lamp_place(tab)) < 0.1
  expect distance(on_plan(tab, ".plan-tree"), point(0, 20.55)) < 0.1
  click_zoom(tab, "Zoom out", 2)
  expect not tab.is_visible(css(".plan"))
}

test "the wheel zooms about the pointer, and a press on the plan centers the view" {
  set_time_limit(120s)
  tab = open_floor()
  tab.click("Chalk")
  point_to(tab, point(6, 30))
  wheel_in_over(tab, ".tip")
  expect is_viewing(tab, [4.5, 15.0, 22.5, 33.0])
  center_view(tab, point(1, 1))
  expect view_edges(tab) == [0.0, 10.5, 0.0, 10.5]
  tab.click("Zoom out")
  expect view_edges(tab) == [0.0, 21.0, 0.0, 21.0]
}

test "the view follows a drag on the plan until it's let go, and no tool is used" {
  tab = open_floor()
  tab.click(each("Lamp", "Chalk"))
  lamp_before = exact_lamp_place(tab)
  click_zoom(tab, "Zoom in", 2)
  press_plan(tab, point(10, 10))
  tab.point_at(css(".plan svg"), 30, 12)
  expect is_viewing(tab, [24.75, 35.25, 6.75, 17.25], within: 0.6)
  tab.point_at(css(".plan svg"), -200, 50)
  tab.pointer_up()
  tab.point_at(css(".plan svg"), 20, 20)
  expect view_edges(tab) == [0.0, 10.5, 31.5, 42.0]
  expect chalk_count(tab) == 0 and exact_lamp_place(tab) == lamp_before
}

test "on a phone, the floor, the tools, the zoom buttons and the plan fit, and nothing jumps" {
  set_time_limit(120s)
  tab = open_phone(address: each("/", "/?tree=cypress&floor=9998"), pixel_ratio: 3.0)
  parts = [css(".floor"), css(".tools"), css(".zoom-buttons"), css(".chalk-count")]
  before = parts.map(it => tab.bounding_box(it))
  tab.tap("Zoom in")
  wait(50ms)
  expect parts.map(it => tab.bounding_box(it)) == before and before[0].width > 354.9
  boxes = before + [tab.bounding_box(css(".plan"))]
  for i, box in boxes {
    expect box.y >= 0.0 and box.y + box.height <= 800.0 and box.x + box.width <= 390.0
    expect not boxes[..i].any(other => other.overlaps(box))
  }
}

test "a tree at the bottom of the plan is clear of the zoom's figure, and the floor stays put" {
  set_time_limit(120s)
  (width, height) = each((1280, 800), (1280, 620), (390, 800))
  tab = open_blank_tab()
  tab.resize(width, height)
  tab.visit("/?tree=cypress&floor=1")
  parts = [css(".floor"), css(".tools"), css(".lamp-height")]
  before = parts.map(it => tab.bounding_box(it))
  click_zoom(tab, "Zoom in", 2)
  expect parts.map(it => tab.bounding_box(it)) == before
  expect on_plan(tab, ".plan-tree").y.is_near(floor_width, 0.1)
  (dot, figure) = (tab.bounding_box(css(".plan-tree")), tab.bounding_box(css(".plan figcaption")))

  // The dot's outline is half a pixel outside its box.
  expect tab.texts(css(".plan")) == ["4×"] and dot.y + dot.height + 0.5 < figure.y
  expect not before.any(part => part.overlaps(figure))
}
