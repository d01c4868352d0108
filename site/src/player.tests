// Steps that the page tests share. Places are in the floor's own units.
import test_tabs { BrowserTab, TestColor, css, open_blank_tab, open_tab, wait }
import ./courtyard { Courtyard }
import ./entries { Entry }
import ./ground { Bed }
import ./plane { Point, distance, point }
import ./stored { notebook_text }

pub fn open_floor(address: Str = "/") -> BrowserTab {
  tab = open_tab(address)
  wait(50ms)
  tab
}

pub fn open_phone(address: Str = "/", pixel_ratio: F64 = 1.0) -> BrowserTab {
  tab = open_blank_tab()
  tab.add_touch_screen()
  tab.resize(390, 800, pixel_ratio: pixel_ratio)
  tab.visit(address)
  tab
}

pub fn in_pixels(tab: BrowserTab, at: Point) -> Point {
  (corner, width) = view_square(tab)
  (at - corner) * (tab.bounding_box(css(".floor")).width / width)
}

pub fn point_to(tab: BrowserTab, at: Point) {
  pixels = in_pixels(tab, at)
  tab.point_at(css(".floor"), pixels.x, pixels.y)
}

pub fn drag_along(tab: BrowserTab, path: [Point]) {
  point_to(tab, path[0])
  tab.pointer_down()
  for at in path[1..] { point_to(tab, at) }

  tab.pointer_up()
  wait(50ms)
}

pub fn tap_chalk(tab: BrowserTab, at: Point) {
  tab.click("Chalk")
  drag_along(tab, [at])
}

pub fn color_on(tab: BrowserTab, canvas: Str, at: Point) -> TestColor {
  pixels = in_pixels(tab, at)
  tab.color_at(css(canvas), pixels.x, pixels.y)
}

pub fn lamp_place(tab: BrowserTab) -> Point { exact_lamp_place(tab).map(it => it.round()) }

// The lamp's transform is "translate(X Y)".
pub fn exact_lamp_place(tab: BrowserTab) -> Point {
  transform =
    tab.attribute(css("svg > g:has(.lamp)"), "transform") else panic("the lamp has no transform")
  numbers = transform.replace("translate(", "").replace(")", "").split(' ').list()
  [x, y] = numbers.filter_map(it => it.to_float()) else panic("the transform has another form")
  point(x, y)
}

// Whether anything is drawn over the middle of the tile that's nearest to a place.
pub fn shows_mark(tab: BrowserTab, yard: Courtyard, near: Point) -> Bool {
  wait(50ms)
  color_on(tab, ".marks", tile_middle(yard, near)).a > 0
}

pub fn tile_middle(yard: Courtyard, near: Point) -> Point {
  slab = yard.slabs.min_by(it => distance(it.tile.center, near)) else panic("there are no tiles")
  slab.tile.center
}

pub fn chalk_count(tab: BrowserTab) -> Int {
  words = tab.texts(css(".chalk-count p"))[0]
  words.cut(' ').0.to_int() else panic("the count doesn't start with a number")
}

// A path for the pointer that follows one branch of the root.
pub fn crest_of(yard: Courtyard, branch: Size) -> List<Point> {
  nodes = yard.branches[branch].nodes
  List.filled_by(12, i => nodes[1 + i * (nodes.size - 2) / 11].at)
}

// The lamp is put in a corner first, so that no stroke starts on it.
pub fn trace_and_lift(paths: [List<Point>]) -> BrowserTab {
  tab = open_floor()
  drag_along(tab, [point(38, 3)])
  tab.click("Chalk")
  for path in paths { drag_along(tab, path) }

  tab.click("Lift the tiles")
  tab
}

// The page asks first if there's no chalk on the floor.
pub fn lift_unchalked(tab: BrowserTab) {
  tab.click("Lift the tiles")
  tab.click("Lift them")
}

// The tiles that have a certain kind of bed, in the order of laying.
pub fn tiles_where(yard: Courtyard, is_wanted: fn(Bed) -> Bool) -> List<Int> {
  List.filled_by(yard.slabs.size, tile => tile).filter(tile => is_wanted(yard.ground.beds[tile]))
}

// Opens the page on a saved notebook. The tiles don't fly, so a lifted floor's labels show at once.
pub fn open_saved(notebook: Str) -> BrowserTab {
  tab = open_blank_tab()
  tab.set_reduced_motion(true)
  tab.store(:local, "notebook", notebook)
  tab.visit("/")
  wait(1s)
  tab
}

// Lifts a floor that has chalk on just these tiles, which is finer work than a stroke can do.
pub fn lift_with(yard: Courtyard, chalked: [Int]) -> BrowserTab {
  tab = open_saved(notebook_text([Entry { plot: yard.plot, chalked }], latest: yard.plot))
  tab.click("Lift the tiles")
  wait(1s)
  tab
}

// The score, the branches found and the shallowest bulge.
pub fn credit(tab: BrowserTab) -> List<Text> {
  tab.texts(css(".score strong")) + tab.texts(css(".discoveries dd"))
}

// Those, and then the four counts of tiles.
pub fn figures(tab: BrowserTab) -> List<Text> { credit(tab) + tab.texts(css(".tally dd")) }

pub fn notebook_rows(tab: BrowserTab) -> List<Text> {
  tab.click("Notebook")
  rows = listed_rows(tab)
  tab.click("Close")
  rows
}

// The notebook has to be open.
pub fn remove_row(tab: BrowserTab, floor: Str) {
  tab.click("Remove {floor}")
  tab.click("Remove it")
}

// The open notebook's rows, up to the button that each one ends with.
pub fn listed_rows(tab: BrowserTab) -> List<Text> {
  tab.texts(css("tbody tr")).map(row => {
    Text(row.strip_suffix(" Remove") else panic("a row has no Remove button"))
  })
}

// For each ring, the tile whose middle is within a pixel of the ring's.
pub fn ringed_tiles(tab: BrowserTab, yard: Courtyard) -> List<Int> {
  floor = tab.bounding_box(css(".floor"))
  (corner, width) = view_square(tab)
  scale = floor.width / width
  tab.bounding_boxes(css(".excavation .ring")).map(ring => {
    middle = point(ring.x + ring.width / 2.0 - floor.x, ring.y + ring.height / 2.0 - floor.y)
    yard.slabs.find_where(slab => distance(middle, (slab.tile.center - corner) * scale) < 1.0)
      else panic("a ring is on no tile's middle")
  })
}

// The view's left, right, top and bottom, to two places.
pub fn view_edges(tab: BrowserTab) -> List<F64> {
  (corner, width) = view_square(tab)
  [corner.x, corner.x + width, corner.y, corner.y + width].map(it => (100.0 * it).round() / 100.0)
}

fn view_square(tab: BrowserTab) -> (Point, F64) {
  box = tab.attribute(css(".floor > svg:has(.bark)"), "viewBox") else panic("it has no viewBox")
  [x, y, width, _] =
    box.split(' ').list().filter_map(it => it.to_float()) else panic("the viewBox has another form")
  (point(x, y), width)
}

// This waits for the view to be drawn afresh.
pub fn click_zoom(tab: BrowserTab, button: Str, times: Int) {
  for _ in 0..times { tab.click(button) }

  wait(200ms)
}

// Rolls the wheel over the middle of something on the floor, until the zoom is at its limit.
pub fn wheel_in_over(tab: BrowserTab, selector: Str) {
  for _ in 0..20 {
    if tab.is_enabled("Zoom in") { tab.scroll_by(css(selector), 0, -120) }
  }

  wait(200ms)
}

// Presses the plan at a place on the floor, and holds it.
pub fn press_plan(tab: BrowserTab, at: Point) {
  tab.point_at(css(".plan svg"), at.x, at.y)
  tab.pointer_down()
}

pub fn center_view(tab: BrowserTab, at: Point) {
  press_plan(tab, at)
  tab.pointer_up()
}

// The pointer goes by whole pixels, so a view that it has chosen is only this exact.
pub fn is_viewing(tab: BrowserTab, edges: [F64], within: F64 = 0.06) -> Bool {
  shown = view_edges(tab)
  [0, 1, 2, 3].all(i => shown[i].is_near(edges[i], within))
}

pub fn finger_down(tab: BrowserTab, finger: Int, pixels: Point) {
  tab.finger_down(css(".floor"), pixels.x, pixels.y, finger: finger)
}

pub fn finger_move(tab: BrowserTab, finger: Int, pixels: Point) {
  tab.finger_move(css(".floor"), pixels.x, pixels.y, finger: finger)
}
