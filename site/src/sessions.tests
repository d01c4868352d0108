// Random sessions in two tabs, in which the storage fills and empties, against a plain model.
import random
import test_tabs { BrowserTab, css }
import ./courtyard { Courtyard, Plot }
import ./notebook { Notebook }
import ./plane { point }
import ./player { chalk_count, listed_rows, open_floor, remove_row, tap_chalk }
import ./stored { stored_notebook }
import ./strokes { tiles_along }

with test_tabs

type Step = tap | lift | go_on | remove | fill_or_empty

data Floor { chalk: Set<Int> = Set(), is_lifted: Bool = false, has_row: Bool = false }

type Floors = Map<Plot, Floor>

// Each tab keeps to its own tree. `unsaved` has the floors that it has changed since it last saved.
data Visitor { tab: BrowserTab, plot: Plot, unsaved: Floors = Map() }

fn Visitor.floors(self, take saved: Floors) -> Floors {
  for plot, floor in @unsaved { saved[plot] = floor }

  saved
}

fn name_of(plot: Plot) -> Text { "{plot.tree.label} {plot.number}" }

// Takes a step in the tab and in the model, and gives false if it's not one that can be taken now.
// `busy` has another tab's unsaved floors, which unsaved.tests tries removing.
fn Visitor.play(edit self, step: Step, saved: Floors, busy: Floors, edit rng: random.Rng) -> Bool {
  floors = @floors(saved)
  floor = floors.get(@plot) else Floor {}
  match step {
    :tap if not floor.is_lifted => {
      // These are clear of the lamp, and each tap is on fresh tiles.
      at = point(2.0 + F64(floor.chalk.size), 1)
      tap_chalk(@tab, at)
      tiles = tiles_along(Courtyard(@plot), at, at).map(it => Int(it))
      @unsaved[@plot] = Floor { chalk: Set.of(floor.chalk.keys() + tiles), has_row: true }
    }
    :lift if floor.has_row and not floor.is_lifted => {
      @tab.click("Lift the tiles")
      @unsaved[@plot] = Floor { ..floor, is_lifted: true }
    }
    :go_on if floor.has_row => {
      @tab.click("Skip this floor")
      @plot = @plot.next()
    }
    :remove => {
      rows = floors.filter((plot, it) => it.has_row and not busy.has(plot))
      if rows.size == 0 { return false }
      (plot, gone) = rows.map((plot, it) => (plot, copy it))[rng.below(rows.size)]
      @tab.click("Notebook")
      remove_row(@tab, name_of(plot))
      @tab.click("Close")
      @unsaved[plot] = if gone.is_lifted { Floor { ..gone, has_row: false } } else { Floor {} }
    }
    else => return false
  }

  true
}

fn Visitor.expect_to_show(self, floors: Floors) {
  @tab.click("Notebook")
  listed = listed_rows(@tab).map(row => {
    (row.split(' ').list()[..2].join(" "), not row.ends_with("Not lifted"))
  })

  @tab.click("Close")
  rows = floors.filter((_, it) => it.has_row).map((plot, it) => (name_of(plot), it.is_lifted))
  expect listed.sorted() == rows.sorted()
  floor = floors.get(@plot) else Floor {}
  expect @tab.is_visible("Next floor") == floor.is_lifted
  expect floor.is_lifted or chalk_count(@tab) == floor.chalk.size
}

// A notebook in the model's terms.
fn floors_in(book: Notebook) -> Floors {
  Map.of(book.entries, entry => {
    has_row = book.rows().has(entry)
    (entry.plot, Floor { chalk: Set.of(entry.chalked), is_lifted: entry.is_lifted(), has_row })
  })
}

test "whatever failed earlier, a change with room saves all its tab's work, and undoes no other's" {
  set_time_limit(300s)
  var rng = random.new(each(0..4))
  var visitors = [Plot {}, Plot { tree: :olive }].map(plot => {
    tab = open_floor("/?tree={plot.tree.name}&floor=1")
    tab.set_reduced_motion(true)
    Visitor { tab, plot }
  })

  var saved: Floors = Map(), is_full = false
  for _ in 0..40 {
    (step, who) = (Step.all[rng.below(Step.all.size)], rng.below(2))
    if step == :fill_or_empty {
      is_full = not is_full
      visitors[who].tab.set_storage_full(is_full)
      continue
    }

    busy = copy visitors[1 - who].unsaved
    edit visitor = visitors[who]
    if not visitor.play(step, saved, busy, edit rng) { continue }
    if not is_full {
      saved = visitor.floors(saved).filter((_, it) => it != Floor {})
      visitor.unsaved.clear()
    }

    // There's no warning once the work is saved, and always one for a lift that isn't.
    is_warning = visitor.tab.has_text(css("body"), "couldn't be saved")
    expect if is_full { is_warning or step != :lift } else { not is_warning }
    if visitor.tab.is_visible("Dismiss") { visitor.tab.click("Dismiss") }
    expect floors_in(stored_notebook(visitor.tab)) == saved
    for it in visitors { it.expect_to_show(it.floors(saved)) }
  }
}
