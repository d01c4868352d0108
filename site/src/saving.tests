import json
import test_tabs { BrowserTab, TestColor, css, open_blank_tab, wait }
import ./courtyard { Courtyard }
import ./plane { point }
import ./player {
  chalk_count, color_on, crest_of, drag_along, figures, lamp_place, open_floor, point_to,
  shows_mark, tile_middle,
}
import ./strokes { tiles_along }

with test_tabs

fn chalk_to(tab: BrowserTab, x: F64) -> Int {
  tab.click("Chalk")
  drag_along(tab, [point(1, 1), point(x, 1)])
  chalk_count(tab)
}

test "a reload keeps the chalk as it was after an undo, and later the result" {
  set_time_limit(120s)
  tab = open_floor()
  chalked = chalk_to(tab, 10.0)
  expect chalk_to(tab, 20.0) > chalked
  tab.click("Undo")
  tab.reload()
  expect chalk_count(tab) == chalked and shows_mark(tab, Courtyard(Plot {}), point(5, 1))
  tab.click("Lift the tiles")
  counts = tab.texts(css(".tally dd"))
  tab.reload()
  expect counts.size == 4 and tab.texts(css(".tally dd")) == counts
}

test "a reload stays on its floor, after another tab has gone to a different one" {
  set_time_limit(120s)
  (first, second) = (open_floor(), open_floor())
  chalked = chalk_to(first, 10.0)
  second.click("Skip this floor")
  first.reload()
  expect first.texts(css(".floor-name p")) == ["Floor 1 · The Dolphin"]
  expect chalk_count(first) == chalked
}

test "two tabs on different floors each keep their chalk" {
  set_time_limit(120s)
  (first, second) = (open_floor("/?tree=fig&floor=1"), open_floor("/?tree=fig&floor=2"))
  counts = (chalk_to(first, 10.0), chalk_to(second, 20.0))
  first.reload()
  second.reload()
  expect (chalk_count(first), chalk_count(second)) == counts
}

test "on one floor both tabs' chalk is kept, and an undo of nothing doesn't count as chalking" {
  set_time_limit(120s)
  (first, second, idle) = (open_floor(), open_floor(), open_floor())
  earlier = chalk_to(first, 10.0)
  both = chalk_to(second, 30.0)
  for key in ["c", "ctrl+z", "ctrl+shift+z"] { idle.press(key) }

  first.reload()
  expect 0 < earlier < both and chalk_count(first) == both
}

test "a tab that was left open doesn't erase a tracing, by chalking or by lifting the tiles" {
  set_time_limit(120s)
  (tracing, forgotten) = (open_floor(), open_floor())
  traced = chalk_to(tracing, 30.0)
  if each(false, true) { _ = chalk_to(forgotten, 10.0) }
  forgotten.click("Lift the tiles")
  tracing.reload()
  expect tracing.texts(css(".falsely-marked dd")) == ["{traced}"]
}

test "saved chalk on tiles that don't exist is dropped" {
  damaged = `{"entries":[{"plot":{"tree":"fig","number":1},"chalked":[-1,7,7,99999]}]}`
  tab = open_blank_tab()
  tab.store(:local, "notebook", damaged)
  tab.visit("/")
  expect chalk_count(tab) == 1
}

test "a floor that's lifted in one tab is lifted in the other, with the same result" {
  set_time_limit(120s)
  (first, second) = (open_floor(), open_floor())
  earlier = chalk_to(first, 10.0)
  chalked = chalk_to(second, 30.0)
  expect chalked > earlier
  first.click("Lift the tiles")
  wait(50ms)
  expect first.texts(css(".falsely-marked dd")) == ["{chalked}"]
  expect figures(second) == figures(first) and not second.is_visible("Lift the tiles")

  // The other tab's tools have been put away too.
  second.click("Your tracing")
  drag_along(second, [point(20, 10)])
  expect lamp_place(second) == point(20, 10)
  shown = figures(first)
  second.reload()
  expect figures(second) == shown
}

test "a stroke or a question that's under way in another tab can't replace the first result" {
  set_time_limit(120s)
  (first, stroking, asking) = (open_floor(), open_floor(), open_floor())
  asking.click("Lift the tiles")
  chalked = chalk_to(first, 10.0)
  stroking.click("Chalk")
  point_to(stroking, point(5, 5))
  stroking.pointer_down()
  first.click("Lift the tiles")
  shown = figures(first)
  point_to(stroking, point(30, 30))
  stroking.pointer_up()
  asking.click("Lift them")
  wait(50ms)
  expect first.texts(css(".falsely-marked dd")) == ["{chalked}"]
  expect figures(first) == shown and figures(stroking) == shown and figures(asking) == shown
}

test "with no room to save, the result is still shown, and stands while the page is open" {
  set_time_limit(120s)
  tab = open_floor()
  saved = chalk_to(tab, 10.0)
  tab.set_storage_full(true)
  chalked = chalk_to(tab, 20.0)
  expect chalked > saved
  tab.click("Lift the tiles")
  expect tab.is_visible("Your changes couldn't be saved on this device.")
  tab.click("Olive subtle")
  tab.click("Fig bold")
  expect tab.texts(css(".falsely-marked dd")) == ["{chalked}"]
}

// The notebook as a tab saves it, with this chalk on the first floor.
fn notebook_with(chalked: [Size], is_lifted: Bool) -> Text {
  yard = Courtyard(Plot {})
  var notebook = Notebook()
  _ = notebook.touch(yard, Map.of(chalked, tile => (Int(tile), true)))
  if is_lifted { notebook.lift(yard) }
  json.encode(notebook)
}

test "when two tabs lift at once, the marks on the floor are those of the result that's kept" {
  set_time_limit(120s)
  yard = Courtyard(Plot {})
  tab = open_floor()
  _ = chalk_to(tab, 10.0)
  tab.click("Lift the tiles")
  rival = tiles_along(yard, point(20, 1), point(25, 1))
  tab.store(:local, "notebook", notebook_with(rival, true))
  expect tab.texts(css(".falsely-marked dd")) == ["{rival.size}"]
  expect shows_mark(tab, yard, point(22, 1)) and not shows_mark(tab, yard, point(5, 1))
}

// The page's words, and the colors of its canvases along two branches.
fn appearance(tab: BrowserTab, yard: Courtyard) -> (List<Text>, List<TestColor>) {
  wait(1s)
  canvases = [".marks", ".roots"].filter(canvas => tab.count(css(canvas)) > 0)
  places = [0, 1].map(branch => tile_middle(yard, crest_of(yard, branch)[6]))
  colors = canvases.flat_map(canvas => places.map(at => color_on(tab, canvas, at)))
  (tab.texts(css(".panel")) + tab.texts(css(".excavation li")), colors)
}

test "however another tab changes the notebook, the page looks as it does after a reload" {
  set_time_limit(120s)
  yard = Courtyard(Plot {})
  tracings = [0, 1].map(branch => {
    yard.branches[branch].nodes.flat_map(node => tiles_along(yard, node.at, node.at))
  })

  tab = open_blank_tab()
  tab.set_reduced_motion(true)
  tab.store(:local, "notebook", notebook_with(tracings[0], each(false, true)))
  tab.visit("/")
  before = appearance(tab, yard)
  tab.store(:local, "notebook", notebook_with(tracings[1], each(false, true)))
  after = appearance(tab, yard)
  tab.reload()
  expect after != before and after == appearance(tab, yard)
}

test "the player is told of a notebook that can't be read, and its text isn't destroyed" {
  set_time_limit(120s)
  warning = "Your saved notebook couldn't be read, so it's been set aside for a new one."
  entry = `{"plot":{"tree":"fig","number":1},"chalked":[7]}`
  damaged = `{"entries":[` + entry + each("", "," + entry + "]}", `,{"plot":{"tree":"oak"}}]}`)
  tab = open_blank_tab()
  tab.store(:local, "notebook", damaged)
  tab.visit("/")
  expect tab.is_visible(warning)
  chalked = chalk_to(tab, 10.0)
  tab.reload()
  expect chalk_count(tab) == chalked and not tab.is_visible(warning)
  expect tab.stored(:local, "notebook.unread") == damaged
}
