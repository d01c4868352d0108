import test_tabs { BrowserTab, css, wait }
import ./plane { Point, point }
import ./player {
  chalk_count, drag_along, exact_lamp_place, open_floor, open_phone, open_saved, tap_chalk,
  view_edges,
}
import ./stored { notebook_text, unfinished }

with test_tabs

// Presses a place in the window, and fails unless `selector` is what's there.
fn press_at(tab: BrowserTab, selector: Str, at: Point, is_finger: Bool) {
  box = tab.bounding_box(css(selector))
  (x, y) = (at.x - box.x, at.y - box.y)
  if is_finger {
    tab.finger_down(css(selector), x, y)
    tab.finger_up()
  } else {
    tab.point_at(css(selector), x, y)
    tab.pointer_down()
    tab.pointer_up()
  }
}

// Clicks or taps a control, and gives its place in the window.
fn press_control(tab: BrowserTab, target: Str, is_finger: Bool) -> Point {
  // This scrolls it into view.
  tab.hover(target)
  box = tab.bounding_box(target)
  if is_finger { tab.tap(target) } else { tab.click(target) }
  point(box.x + box.width / 2.0, box.y + box.height / 2.0)
}

test "a double click that closes the notebook leaves the chalk and the lamp" {
  set_time_limit(120s)
  tab = open_floor()
  tap_chalk(tab, point(35, 5))
  lamp_before = exact_lamp_place(tab)
  for button in [each("Chalk", "Lamp"), "Notebook"] { tab.click(button) }

  tab.double_click(each("Close", "Fig 1"))
  expect tab.count(css("dialog")) == 0
  expect chalk_count(tab) == 3 and exact_lamp_place(tab) == lamp_before
  tab.reload()
  expect chalk_count(tab) == 3
}

test "a double tap that closes the notebook leaves the chalk" {
  set_time_limit(120s)
  tab = open_phone()
  tap_chalk(tab, point(35, 5))
  tab.tap("Notebook")
  press_at(tab, ".floor", press_control(tab, "Close", true), true)
  expect chalk_count(tab) == 3
}

test "a press elsewhere works at once after the notebook closes" {
  tab = open_floor()
  for button in ["Chalk", "Notebook", "Close"] { tab.click(button) }

  drag_along(tab, [point(35, 5)])
  expect chalk_count(tab) == 3
}

// Everything that covers the floor, by how it's made to go.
type Closer = close | same_floor | other_floor | backdrop | help | keep_looking | lift_them | notice

// Puts the cover up, and gives the control that takes it away.
fn cover(tab: BrowserTab, closer: Closer) -> Str {
  if closer is :keep_looking | :lift_them { tab.click("Wash off") }
  if closer == :notice { tab.set_storage_full(true) }
  tab.click(match closer {
    :help => "How to play"
    :keep_looking | :lift_them => "Lift the tiles"
    :notice => "Wash off"
    else => "Notebook"
  })

  match closer {
    :same_floor => "Fig 1"
    :other_floor => "Fig 2"
    :keep_looking => "Keep looking"
    :lift_them => "Lift them"
    :notice => "Dismiss"
    else => "Close"
  }
}

// Presses beside the dialog, over the floor.
fn press_backdrop(tab: BrowserTab, is_finger: Bool) -> Point {
  floor = tab.bounding_box(css(".floor"))
  at = point(floor.x + 60.0, floor.y + 60.0)
  press_at(tab, "dialog", at, is_finger)
  at
}

fn state_of(tab: BrowserTab) -> (List<Text>, List<F64>, Point?, Text?) {
  lamp = if tab.is_visible(css(".lamp")) { exact_lamp_place(tab) } else { none }
  (tab.texts(css(".chalk-count p")), view_edges(tab), lamp, tab.stored(:local, "notebook"))
}

test "whatever a press uncovers the floor from, its second half does nothing, and a later one works" {
  set_time_limit(120s)
  (closer, is_finger) = (Closer.all[each(0..Closer.all.size)], each(false, true))
  tab = open_saved(notebook_text([unfinished(1, [7]), unfinished(2, [7])]))

  // In each of these windows, the control is over the floor.
  tab.resize(1280, if closer == :help { 720 } else { 860 })
  tab.click(if is_finger { "Lamp" } else { "Chalk" })
  target = cover(tab, closer)
  at = if closer == :backdrop {
    press_backdrop(tab, is_finger)
  } else {
    press_control(tab, target, is_finger)
  }

  // The roots have nothing to press on at 1×.
  if closer == :lift_them { tab.press_in("The roots", "right") }
  before = state_of(tab)

  // A hand doesn't come down on quite the same spot, least of all a finger.
  near = at + (if is_finger { point(-12, -12) } else { point(-3, -3) })
  wait(300ms)
  press_at(tab, ".floor", near, is_finger)
  expect tab.count(css("dialog")) == 0 and state_of(tab) == before
  wait(300ms)
  press_at(tab, ".floor", near, is_finger)
  expect state_of(tab) != before
}

test "nor does it slide the view, if it lands on the plan" {
  tab = open_floor()
  for button in ["Zoom in", "Notebook"] { tab.click(button) }

  plan = tab.bounding_box(css(".plan svg"))
  at = point(plan.x + plan.width - 5.0, plan.y + 5.0)
  press_at(tab, "dialog", at, false)
  press_at(tab, ".plan", at, false)
  expect view_edges(tab) == [10.5, 31.5, 10.5, 31.5]
  wait(600ms)
  press_at(tab, ".plan", at, false)
  expect view_edges(tab) == [21.0, 42.0, 0.0, 21.0]
}

test "a press that's a little way off works at once" {
  (is_finger, gap) = each((false, 10.0), (true, 30.0))
  tab = open_floor()
  for button in ["Chalk", "Notebook"] { tab.click(button) }

  press_at(tab, ".floor", press_control(tab, "Close", is_finger) + point(gap, 0), is_finger)
  expect chalk_count(tab) > 0
}
