// Removing rows from the notebook.
import test_tabs { BrowserTab, css, open_blank_tab, role, wait }
import ./courtyard { Courtyard, Plot }
import ./entries { Entry, Summary }
import ./plane { point }
import ./player {
  chalk_count, click_zoom, credit, drag_along, exact_lamp_place, lift_with, listed_rows,
  notebook_rows, open_floor, open_saved, remove_row, tap_chalk, tiles_where, view_edges,
}
import ./stored { notebook_text, unfinished }

with test_tabs

const fig_1 = "Fig 1 100 5 of 5 1.06 mm"
const fig_2 = "Fig 2 Not lifted"
const olive_1 = "Olive 1 Not lifted"
const cypress_1 = "Cypress 1 0 0 of 9"
const spot = point(22.87, 20.34)

// Plays four floors, and stays on fig 2 with 4 tiles chalked.
fn play_four_floors() -> BrowserTab {
  yard = Courtyard(Plot {})
  tab = lift_with(yard, tiles_where(yard, bed => bed.is_raised()))
  tab.click("Olive subtle")
  tap_chalk(tab, spot)
  tab.click("Cypress faint")
  tap_chalk(tab, spot)
  tab.click("Lift the tiles")
  for button in ["Fig bold", "Skip this floor"] { tab.click(button) }

  tap_chalk(tab, point(8, 8))
  tab
}

// All the words of the question that's open.
fn question(tab: BrowserTab) -> List<Text> { tab.texts(css("dialog:not(.notebook)")) }

test "Keep it and Escape both keep the row and its chalk, and leave the notebook open" {
  set_time_limit(180s)
  tab = play_four_floors()
  tab.click("Notebook")
  for is_by_key in [false, true] {
    tab.click("Remove Olive 1")
    expect question(tab)
      == ["Remove Olive 1 from the notebook? Its chalk will be washed off. Keep it Remove it"]
    if is_by_key { tab.press("escape") } else { tab.click("Keep it") }
    expect question(tab) == [] and listed_rows(tab) == [fig_2, cypress_1, olive_1, fig_1]
    expect tab.is_focused("Remove Olive 1")
  }

  tab.click("Olive 1")
  expect chalk_count(tab) == 5
}

test "an unfinished floor's chalk goes with its row, and new chalk gives it one at the top" {
  set_time_limit(180s)
  tab = play_four_floors()
  tab.click("Notebook")
  remove_row(tab, "Olive 1")
  expect listed_rows(tab) == [fig_2, cypress_1, fig_1] and tab.is_focused("Remove Fig 1")
  tab.click("Close")

  // It's no step of the floor that's shown.
  tab.click("Undo")
  expect chalk_count(tab) == 0 and tab.is_disabled("Undo")
  tab.click("Redo")
  tab.visit("/?tree=olive&floor=1")
  expect chalk_count(tab) == 0 and notebook_rows(tab) == [fig_2, cypress_1, fig_1]
  tap_chalk(tab, spot)
  expect notebook_rows(tab) == [olive_1, fig_2, cypress_1, fig_1]
}

test "a lifted floor's row stays gone after a reload, and after another floor is lifted" {
  set_time_limit(180s)
  tab = play_four_floors()
  tab.click("Notebook")
  tab.click("Remove Cypress 1")
  expect question(tab) == [
    "Remove Cypress 1 from the notebook? Its row can't be brought back. "
      + "Its result still stands, so the floor can't be played again. Keep it Remove it",
  ]
  tab.click("Remove it")
  expect listed_rows(tab) == [fig_2, olive_1, fig_1]
  expect tab.address() == "/?tree=fig&floor=2" and chalk_count(tab) == 4
  tab.reload()
  expect notebook_rows(tab) == [fig_2, olive_1, fig_1]
  expect tab.address() == "/?tree=fig&floor=2" and chalk_count(tab) == 4
  tab.click("Lift the tiles")
  expect notebook_rows(tab) == ["Fig 2 0 0 of 5", olive_1, fig_1]
}

test "removing the floor that's shown keeps the view and the lamp, and one Undo brings it back" {
  set_time_limit(180s)
  tab = play_four_floors()
  tab.click("Lamp")
  drag_along(tab, [point(20, 22)])
  click_zoom(tab, "Zoom in", 2)
  lamp_before = exact_lamp_place(tab)
  tab.click("Notebook")
  remove_row(tab, "Fig 2")
  expect listed_rows(tab) == [cypress_1, olive_1, fig_1]
  tab.click("Close")
  expect tab.address() == "/?tree=fig&floor=2" and chalk_count(tab) == 0
  expect view_edges(tab) == [15.75, 26.25, 15.75, 26.25] and exact_lamp_place(tab) == lamp_before
  tab.click("Undo")
  expect chalk_count(tab) == 4 and notebook_rows(tab) == [fig_2, cypress_1, olive_1, fig_1]
  tab.click("Redo")
  expect chalk_count(tab) == 0 and notebook_rows(tab) == [cypress_1, olive_1, fig_1]
}

test "a lifted floor still shows its first result without its row, and can't be lifted again" {
  set_time_limit(180s)
  yard = Courtyard(Plot {})
  tab = lift_with(yard, tiles_where(yard, bed => bed.is_raised()))
  click_zoom(tab, "Zoom in", 2)
  tab.click("Notebook")
  remove_row(tab, "Fig 1")
  tab.click("Close")
  expect credit(tab) == ["100", "5 of 5", "1.06 mm"]
  expect view_edges(tab) == [15.75, 26.25, 15.75, 26.25]
  tab.reload()
  tab.click("Olive subtle")
  expect tab.is_visible("Lift the tiles")
  tab.click("Fig bold")
  wait(1s)
  expect credit(tab) == ["100", "5 of 5", "1.06 mm"] and not tab.is_visible("Lift the tiles")
  expect tab.count(css("dialog")) == 0
  tab.click("Notebook")
  expect tab.is_visible("Each floor that you chalk is noted here.")
}

test "the rows stay sorted, and the focus goes to the next one in that order, or else the last" {
  set_time_limit(180s)
  tab = play_four_floors()
  tab.click("Notebook")
  tab.click(role(:button, "Floor"))
  expect listed_rows(tab) == [cypress_1, fig_1, fig_2, olive_1]
  remove_row(tab, "Olive 1")
  expect listed_rows(tab) == [cypress_1, fig_1, fig_2] and tab.is_focused("Remove Fig 2")
  remove_row(tab, "Fig 1")
  expect listed_rows(tab) == [cypress_1, fig_2] and tab.is_focused("Remove Fig 2")
}

fn tab_to(tab: BrowserTab, button: Str) {
  for _ in 0..30 {
    if not tab.is_focused(role(:button, button)) { tab.press("tab") }
  }
}

test "the keys alone remove every row, which leaves the focus on Close" {
  set_time_limit(180s)
  tab = play_four_floors()
  tab_to(tab, "Notebook")
  tab.press("enter")
  tab_to(tab, "Remove Fig 2")
  for floor in ["Fig 2", "Cypress 1", "Olive 1", "Fig 1"] {
    expect tab.is_focused("Remove {floor}")
    tab.press("enter")
    tab_to(tab, "Remove it")
    tab.press("enter")
  }

  expect tab.is_visible("Each floor that you chalk is noted here.") and tab.is_focused("Close")
  tab.reload()
  tab.click("Notebook")
  expect tab.is_visible("Each floor that you chalk is noted here.")
  expect tab.address() == "/?tree=fig&floor=2"
}

// Lifted cypress floors, with 9999 at the top of the notebook, and the numbers counting down.
fn long_notebook(size: Size) -> Text {
  summary = Summary { score: 100, branches_found: 9, branches_showing: 9, shallowest: 1060 }
  plots = List.filled_by(size, i => Plot { tree: :cypress, number: 10000 - size + i })
  notebook_text(plots.map(plot => Entry { plot, chalked: [1], summary }))
}

test "the buttons fit without scrolling sideways, on a phone, a tablet and a laptop" {
  set_time_limit(120s)
  tab = open_blank_tab()
  tab.add_touch_screen()
  tab.store(:local, "notebook", long_notebook(30))
  tab.visit("/")
  tab.click("Notebook")
  for width in [390, 770, 1280] {
    tab.resize(width, 800)
    (frame, button) = (tab.bounding_box(css(".notebook")), tab.bounding_box("Remove Cypress 9999"))
    expect frame.x >= 0.0 and button.x + button.width <= frame.x + frame.width <= F64(width)
    expect not tab.overflows_horizontally(css(".notebook, .data-table"))
    expect not button.overlaps(tab.bounding_box("Cypress 9999"))
  }
}

test "far down a long notebook, the focus still goes to the next row, which is in view" {
  set_time_limit(180s)
  tab = open_saved(long_notebook(300))
  tab.resize(each(390, 1280), 800)
  tab.click("Notebook")
  tab.scroll_by(css(".data-table"), 0, 4000)
  wait(500ms)
  frame = tab.bounding_box(css(".data-table"))
  lowest = tab.texts(css("tbody .link")).last_where(floor => {
    tab.bounding_box("Remove {floor}").y < frame.y + frame.height
  })

  number = lowest?.strip_prefix("Cypress ")?.to_int() else panic("no row is in view")
  expect number < 9980
  for gone in reverse number - 3..=number {
    remove_row(tab, "Cypress {gone}")
    next = "Remove Cypress {gone - 1}"
    expect tab.is_focused(next) and tab.bounding_box(next).overlaps(frame)
  }
}

test "the rows and the chalk go at once in another tab, whose new chalk both tabs then list" {
  set_time_limit(180s)
  first = play_four_floors()
  second = open_floor("/?tree=olive&floor=1")
  for tab in [second, first] { tab.click("Notebook") }

  expect chalk_count(second) == 5
  for floor in ["Olive 1", "Cypress 1"] { remove_row(first, floor) }

  expect listed_rows(second) == [fig_2, fig_1] and chalk_count(second) == 0
  second.click("Close")
  tap_chalk(second, spot)
  expect notebook_rows(second) == [olive_1, fig_2, fig_1]
  expect listed_rows(first) == [olive_1, fig_2, fig_1]
}

// Fig 1, 2 and 3 are unfinished, and the page opens on fig 2, which has this chalk.
fn three_figs(chalked: [Int]) -> Text {
  figs = [unfinished(1, [7]), unfinished(2, chalked), unfinished(3, [7])]
  notebook_text(figs, latest: Plot { number: 2 })
}

const other_figs: List<Text> = ["Fig 3 Not lifted", "Fig 1 Not lifted"]

test "a floor that another tab lifts while the question is open loses its row, but not its result" {
  set_time_limit(180s)
  asking = open_saved(three_figs([7, 8]))
  lifting = open_floor()
  for button in ["Notebook", "Remove Fig 2"] { asking.click(button) }

  lifting.click("Lift the tiles")
  shown = lifting.texts(css(".tally dd"))
  asking.click("Remove it")

  // Lifting it had put its row at the top.
  expect listed_rows(asking) == other_figs and asking.is_focused("Remove Fig 3")
  expect shown.size == 4 and notebook_rows(lifting) == other_figs
  for tab in [asking, lifting] { expect tab.texts(css(".tally dd")) == shown }
}

test "when two tabs ask about one row, the second's answer takes no other row" {
  set_time_limit(180s)
  tabs = [open_saved(three_figs([7, 8])), open_floor()]
  for button in ["Notebook", "Remove Fig 2", "Remove it"] {
    for tab in tabs { tab.click(button) }
  }

  for tab in tabs {
    expect listed_rows(tab) == other_figs and tab.is_focused("Remove Fig 1")
  }

  expect tabs[0].is_enabled("Undo") and tabs[1].is_disabled("Undo")
}

test "a row goes even with chalk that this tab hasn't heard of, or on tiles that don't exist" {
  set_time_limit(180s)
  (chalked, count): (List<Int>, Int) = each(([7, 8, 9], 3), ([99999], 0))
  tab = open_saved(three_figs([7]))
  tab.click("Notebook")
  tab.store(:local, "notebook", three_figs(chalked), is_heard: false)
  remove_row(tab, "Fig 2")
  expect listed_rows(tab) == other_figs and chalk_count(tab) == 0
  for button in ["Close", "Undo"] { tab.click(button) }

  expect chalk_count(tab) == count
}

test "a tab that slept through two removals brings neither row back by playing other floors" {
  set_time_limit(180s)
  tab = play_four_floors()
  before = tab.stored(:local, "notebook")
  tab.click("Notebook")
  for floor in ["Olive 1", "Cypress 1"] { remove_row(tab, floor) }

  after = tab.stored(:local, "notebook")
  tab.store(:local, "notebook", before)
  expect listed_rows(tab).size == 4
  tab.click("Close")
  tab.store(:local, "notebook", after, is_heard: false)
  for button in ["Undo", "Redo", "Lift the tiles", "Olive subtle"] { tab.click(button) }

  expect notebook_rows(tab) == ["Fig 2 0 0 of 5", fig_1]
}
