// Joins the work that a tab couldn't save with what other tabs have saved since.
import ./chalking
import ./courtyard { Plot }
import ./entries { Entry, is_lifted }
import ./notebook { Notebook }
import ./scoring { Chalk }

// A tab made `unsaved` from `before`, and other tabs have since made `saved` from it. This has the
// work of both, with the unsaved floors' rows on top.
pub fn merged(before: Notebook, unsaved: Notebook, saved: Notebook) -> Notebook {
  claim every plot: Plot {
    result.entry(plot) == settled(before.entry(plot), unsaved.entry(plot), saved.entry(plot))
  }

  var book = saved
  changed = floors_unlike(before, unsaved) + floors_unlike(unsaved, before)
  for done, plot in changed {
    invariant every it: Plot {
      book.entry(it)
        == (if changed[..done].has(it) {
          settled(before.entry(it), unsaved.entry(it), saved.entry(it))
        } else {
          saved.entry(it)
        })
    }

    put(edit book, plot, settled(before.entry(plot), unsaved.entry(plot), saved.entry(plot)))
  }

  book.latest = if saved.latest == before.latest { unsaved.latest } else { saved.latest }
  book
}

// The floors that have an entry in `book`, and another or none in `other`.
fn floors_unlike(book: Notebook, other: Notebook) -> List<Plot> {
  claim every plot: Plot {
    result.has(plot) == (book.entry(plot) is not none and book.entry(plot) != other.entry(plot))
  }

  others = Set.of(other.entries)
  book.entries.filter(it => not others.has(it)).map(it => it.plot)
}

// This goes through the notebook's own methods, so that its `every method` claims cover a merge
// too. A floor that's lifted already stays where it is, and any other goes on top.
fn put(edit book: Notebook, plot: Plot, entry: Entry?) {
  proved require entry is none or entry?.plot == plot
  proved require if book.entry(plot) is some(was) and was.is_lifted() {
    entry == was or entry == Entry { ..was, is_removed: true }
  }

  claim book.entry(plot) == entry
  claim every other: Plot {
    other == plot or book.entry(other) == (old book).entry(other)
  }

  if entry is some(kept) { book.write(kept) }
  if entry is none or (is_lifted(entry) and entry?.is_removed == true) { _ = book.remove(plot) }
}

// One floor's entry after a merge. If both sides changed it, a result that's saved stands, and
// otherwise the unsaved work counts as having come first.
fn settled(before: Entry?, unsaved: Entry?, saved: Entry?) -> Entry? {
  // If it's still unfinished, each tile that either side chalked or wiped is as that side left it.
  claim if saved is not none and not is_lifted(saved) and not is_lifted(unsaved) {
    every tile: Int {
      has_chalk(result, tile) == has_chalk(
        if has_chalk(unsaved, tile) == has_chalk(before, tile) { saved } else { unsaved },
        tile,
      )
    }
  }

  if unsaved == before { return saved }

  // A saved result stands. This tab can take its row only if that's the row that it removed.
  if saved is some(theirs) and theirs.is_lifted() {
    was_removed = is_lifted(before) and unsaved?.is_removed == true
    return Entry { ..theirs, is_removed: theirs.is_removed or was_removed }
  }

  if saved == before { return unsaved }

  // The lift came first, so their chalk was too late, and their removal takes just its row.
  if unsaved is some(mine) and mine.is_lifted() {
    return Entry { ..mine, is_removed: mine.is_removed or saved is none }
  }

  // Neither side lifted it, so their removal or their strokes go on top of this tab's.
  theirs = try saved
  touches = chalking.between(chalk_in(before), chalk_in(saved))
  Entry { ..theirs, chalked: chalking.applied(touches, chalk_in(unsaved)).keys() }
}

spec fn has_chalk(entry: Entry?, tile: Int) -> Bool { entry is some(it) and it.chalked.has(tile) }

fn chalk_in(entry: Entry?) -> Chalk { Set.of(entry?.chalked else []) }

// What a merge must never cost either tab, on any one floor.
pub proof fn a_merge_undoes_nothing(
  before: Notebook,
  unsaved: Notebook,
  saved: Notebook,
  plot: Plot,
) {
  spec was = before.entry(plot)
  spec mine = unsaved.entry(plot)
  spec theirs = saved.entry(plot)
  spec now = merged(before, unsaved, saved).entry(plot)

  // A floor that only one side changed is as that side left it. If it was already lifted, all that
  // a player can have done is to remove its row.
  claim if mine == was { now == theirs }
  claim if theirs == was and not is_lifted(was) { now == mine }
  claim if is_lifted(was) and mine != was and mine?.is_removed == true {
    not is_lifted(theirs) or now?.is_removed == true
  }

  // A saved result stands, and an unsaved one gives way to nothing else.
  claim if theirs is some(it) and it.is_lifted() {
    now?.chalked == it.chalked and now?.summary == it.summary
  }

  claim if mine is some(it) and it != was and it.is_lifted() and not is_lifted(theirs) {
    now?.chalked == it.chalked and now?.summary == it.summary
  }

  // A row that another tab removed stays gone.
  claim if was is not none and theirs is none { not (now is some(it) and it.has_row()) }
  claim if theirs is some(it) and it.is_lifted() and it.is_removed { now == theirs }
}
