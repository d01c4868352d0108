// Work that couldn't be saved at first.
import test_tabs { BrowserTab, css, wait }
import ./courtyard { Plot }
import ./entries { Entry }
import ./plane { point }
import ./player { chalk_count, drag_along, notebook_rows, open_floor, remove_row, tap_chalk }
import ./stored { notebook_text, stored_notebook }

with test_tabs

const warning = "Your changes couldn't be saved on this device."

// Leaves fig 2 with 4 tiles that are saved and 4 that aren't, and the storage full.
fn fail_to_save(tab: BrowserTab) {
  tap_chalk(tab, point(8, 8))
  expect chalk_count(tab) == 4
  tab.set_storage_full(true)
  tap_chalk(tab, point(12, 8))
  expect chalk_count(tab) == 8 and tab.is_visible(warning)
  tab.click("Dismiss")
}

fn is_warning(tab: BrowserTab) -> Bool { tab.has_text(css("body"), "couldn't be saved") }

// Olive 1 has chalk, a tab on fig 2 has failed to save, another is on cypress 1, and there's room.
fn two_tabs() -> (BrowserTab, BrowserTab) {
  first = open_floor("/?tree=olive&floor=1")
  tap_chalk(first, point(22.87, 20.34))
  first.visit("/?tree=fig&floor=2")
  second = open_floor("/?tree=cypress&floor=1")
  fail_to_save(first)
  first.set_storage_full(false)
  (first, second)
}

test "once there's room a tab saves again, and the row that another removed stays gone" {
  set_time_limit(180s)
  (first, second) = two_tabs()
  second.click("Notebook")
  remove_row(second, "Olive 1")
  second.click("Close")
  expect notebook_rows(first) == ["Fig 2 Not lifted"]
  tap_chalk(first, point(16, 8))
  for button in ["Lift the tiles", "Next floor"] { first.click(button) }

  tap_chalk(first, point(8, 8))
  for tab in [first, second] {
    expect notebook_rows(tab) == ["Fig 3 Not lifted", "Fig 2 0 0 of 5"] and not is_warning(tab)
  }

  first.reload()
  expect chalk_count(first) == 4
  first.visit("/?tree=fig&floor=2")
  expect first.texts(css(".tally dd")) == ["0", "222", "12", "1,573"]
}

test "the next change saves the earlier work too, and keeps another tab's chalk" {
  set_time_limit(180s)
  (first, second) = two_tabs()
  tap_chalk(second, point(8, 8))
  tap_chalk(first, point(16, 8))
  expect notebook_rows(second) == ["Fig 2 Not lifted", "Cypress 1 Not lifted", "Olive 1 Not lifted"]
  for tab in [first, second] { tab.reload() }

  expect chalk_count(first) == 12 and chalk_count(second) == 4
  second.click("Olive subtle")
  expect chalk_count(second) == 5
}

test "a lift that can't be saved shows its result and a warning, though one was dismissed" {
  set_time_limit(120s)
  tab = open_floor("/?tree=fig&floor=2")
  fail_to_save(tab)
  expect not is_warning(tab)
  tab.click("Lift the tiles")
  expect tab.texts(css(".falsely-marked dd")) == ["8"] and is_warning(tab)
}

test "the warning stays with a result until that's saved, which leaving does if there's room" {
  set_time_limit(120s)
  tab = open_floor("/?tree=fig&floor=2")
  fail_to_save(tab)
  for button in ["Lift the tiles", "Next floor"] { tab.click(button) }

  expect not is_warning(tab)
  for button in ["Notebook", "Fig 2"] { tab.click(button) }

  expect is_warning(tab)
  tab.set_storage_full(false)
  tab.reload()
  expect tab.texts(css(".falsely-marked dd")) == ["8"] and not is_warning(tab)
}

type Deed = chalk | lift | remove

fn carry_out(tab: BrowserTab, deed: Deed) {
  match deed {
    :chalk => tap_chalk(tab, point(16, 8))
    :lift => tab.click("Lift the tiles")
    :remove => {
      tab.click("Notebook")
      remove_row(tab, "Fig 2")
      tab.click("Close")
    }
  }
}

// The first tab has 8 tiles on fig 2 before its deed, and the second has the 4 that were saved.
// This is the floor's chalk afterward, whether it's lifted, and whether it has a row.
table after_clash(unsaved: Deed, saved: Deed) -> (Int, Bool, Bool) {
  _       | :lift   => (4, true, true)
  :chalk  | :chalk  => (12, false, true)
  :lift   | :chalk  => (8, true, true)
  :remove | :chalk  => (4, false, true)
  :lift   | :remove => (8, true, false)
  _       | :remove => (0, false, false)
}

fn state_of(tab: BrowserTab) -> (Int, Bool, Bool) {
  has_row = notebook_rows(tab).any(row => row.starts_with("Fig 2"))
  if tab.is_visible("Lift the tiles") { return (chalk_count(tab), false, has_row) }
  marked = tab.texts(css(".falsely-marked dd"))[0].to_int() else panic("it isn't a number")
  (marked, true, has_row)
}

test "on one floor, a saved result stands, and otherwise the unsaved work came first" {
  set_time_limit(180s)
  (unsaved, saved) = (Deed.all[each(0..Deed.all.size)], Deed.all[each(0..Deed.all.size)])
  (first, second) = (open_floor("/?tree=fig&floor=2"), open_floor("/?tree=fig&floor=2"))
  fail_to_save(first)
  carry_out(first, unsaved)
  first.set_storage_full(false)
  carry_out(second, saved)
  expect state_of(first) == after_clash(unsaved, saved)
  expect is_warning(first) == (unsaved == :lift and saved != :lift)
  first.click("Olive subtle")
  expect state_of(second) == after_clash(unsaved, saved)
}

// The saved notebook, after another tab has chalked olive 1.
fn with_an_olive(tab: BrowserTab) -> Text {
  saved = stored_notebook(tab)
  olive = Entry { plot: Plot { tree: :olive }, chalked: [7] }
  notebook_text([olive] + saved.entries, latest: saved.latest)
}

test "a tab that slept through another's save keeps that too, and saves nothing on hearing of one" {
  set_time_limit(120s)
  tab = open_floor("/?tree=fig&floor=2")
  fail_to_save(tab)
  tab.set_storage_full(false)
  theirs = with_an_olive(tab)
  tab.store(:local, "notebook", theirs, is_heard: each(false, true))
  wait(1s)
  expect tab.stored(:local, "notebook") == theirs
  tap_chalk(tab, point(16, 8))
  expect notebook_rows(open_floor()) == ["Fig 2 Not lifted", "Olive 1 Not lifted"]
}

test "the work isn't taken for removed if the saved notebook is cleared or damaged meanwhile" {
  set_time_limit(120s)
  tab = open_floor("/?tree=fig&floor=2")
  fail_to_save(tab)
  tab.set_storage_full(false)
  left: Text? = each(none, "[damaged")
  tab.store(:local, "notebook", left)
  tap_chalk(tab, point(16, 8))
  expect chalk_count(open_floor()) == 12 and tab.stored(:local, "notebook.unread") == left
}

test "strokes that were merged with another tab's can still be undone, one at a time" {
  set_time_limit(180s)
  first = open_floor("/?tree=fig&floor=2")
  tap_chalk(first, point(8, 8))
  second = open_floor("/?tree=fig&floor=2")
  first.set_storage_full(true)
  tap_chalk(first, point(12, 8))
  first.click("Sponge")
  drag_along(first, [point(8, 8)])
  expect chalk_count(first) == 4
  first.click("Dismiss")
  first.set_storage_full(false)
  tap_chalk(second, point(16, 8))
  expect [first, second].map(chalk_count) == [8, 8]
  first.click("Undo")
  expect [first, second].map(chalk_count) == [12, 12]
  first.click("Undo")
  first.reload()
  expect [first, second].map(chalk_count) == [8, 8]
}

test "the last try, on leaving, keeps a save that the tab slept through" {
  set_time_limit(120s)
  tab = open_floor("/?tree=fig&floor=2")
  fail_to_save(tab)
  tab.set_storage_full(false)
  tab.store(:local, "notebook", with_an_olive(tab), is_heard: false)
  tab.reload()
  expect chalk_count(tab) == 8 and notebook_rows(tab) == ["Fig 2 Not lifted", "Olive 1 Not lifted"]
}
