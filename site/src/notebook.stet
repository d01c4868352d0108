// What the browser keeps: the chalk on each floor, and how the lifted ones turned out.
import json { Json }
import ./chalking { Touches }
import ./courtyard { Courtyard, Plot }
import ./entries { Entry, Summary, is_lifted, summarize }
import ./report { Report }
import ./scoring { Chalk, Score }

pub type Notebook { pub latest: Plot = Plot {}, pub readonly entries: List<Entry> = [] }
  // A floor has one entry at most. Saved text is tested for this as it's read.
  // allow(slow-guard): there's an entry only for a floor that someone has played by hand.
  claim every later in 0..@entries.size {
    every earlier in 0..later { @entries[earlier].plot != @entries[later].plot }
  }

  // No method changes a lifted floor's chalk or score, even one that's added later.
  claim every method {
    every earlier in old @entries {
      not earlier.is_lifted() or any later in @entries {
        later.plot == earlier.plot
          and later.chalked == earlier.chalked
          and later.summary?.score == earlier.summary?.score
      }
    }
  }

  // And only one changes its other figures.
  claim every method except [revise] {
    every earlier in old @entries {
      not earlier.is_lifted()
        or any later in @entries { later == Entry { ..earlier, is_removed: later.is_removed } }
    }
  }

  // Only one takes its row away, and none brings that back.
  claim every method except [remove] {
    every earlier in old @entries {
      not earlier.is_lifted() or any later in @entries {
        later.plot == earlier.plot and later.is_removed == earlier.is_removed
      }
    }
  }

pub Notebook is Json

pub fn Notebook.new() -> Notebook { Notebook {} }

pub fn Notebook.entry(self, plot: Plot) -> Entry? {
  claim if result is some(found) { found.plot == plot and @entries.has(found) }
  claim every other in @entries { other.plot != plot or result == other }

  @entries.first_where(it => it.plot == plot)
}

pub fn Notebook.is_lifted(self, plot: Plot) -> Bool {
  claim result == is_lifted(@entry(plot))

  @entries.any(it => it.plot == plot and it.is_lifted())
}

// The entries that the player is shown, oldest first.
pub fn Notebook.rows(self) -> List<Entry> {
  claim every listed in result { @entries.has(listed) }
  claim every listed in @entries {
    result.has(listed)
      == (if listed.is_lifted() { not listed.is_removed } else { listed.chalked.size > 0 })
  }

  @entries.filter(it => it.has_row())
}

// What's saved may have been changed by hand, so it can name tiles that aren't there.
pub fn Notebook.chalk_on(self, yard: Courtyard) -> Chalk {
  claim every tile: Int {
    result.has(tile)
      == (0 <= tile < yard.slabs.size
        and @entry(yard.plot) is some(found)
        and found.chalked.has(tile))
  }

  entry = @entry(yard.plot) else return Set()
  Set.of(entry.chalked.filter(tile => 0 <= tile < yard.slabs.size))
}

// The result that the page shows for a floor. It's none until the tiles are lifted.
pub fn Notebook.outcome_of(self, yard: Courtyard) -> Report? {
  claim (result is not none) == @is_lifted(yard.plot)
  claim if result is some(shown) { shown == Report(yard, @chalk_on(yard)) }

  if @is_lifted(yard.plot) { Report(yard, @chalk_on(yard)) } else { none }
}

// A floor's first result stands, since after that the player has seen its roots.
fn Notebook.write(edit self, entry: Entry) {
  claim every earlier in old @entries {
    if earlier.plot != entry.plot or earlier.is_lifted() { @entries.has(earlier) }
  }

  claim old @is_lifted(entry.plot) or @entries.has(entry)
  claim if old @is_lifted(entry.plot) { identical(@entries, old @entries) }
  claim every later in @entries { later == entry or (old @entries).has(later) }

  @latest = entry.plot
  if @is_lifted(entry.plot) { return }
  @entries.retain(it => it.plot != entry.plot)
  @entries.push(entry)
}

// Chalks and wipes some tiles of a floor, and gives the touches that made a difference.
pub fn Notebook.touch(edit self, yard: Courtyard, touches: Touches) -> Touches {
  spec before = old @chalk_on(yard)
  claim if old @is_lifted(yard.plot) { identical(@entries, old @entries) }
  claim if not old @is_lifted(yard.plot) {
    every tile in 0..yard.slabs.size {
      @chalk_on(yard).has(tile) == (touches.get(tile) else before.has(tile))
    }
  }

  claim @is_lifted(yard.plot) == old @is_lifted(yard.plot)
  claim every other: Plot {
    other == yard.plot or @entry(other) == (old self).entry(other)
  }

  if @is_lifted(yard.plot) { return Map() }
  chalk = @chalk_on(yard)
  @write(Entry { plot: yard.plot, chalked: chalking.applied(touches, chalk).keys() })
  chalking.effective(touches, chalk)
}

// Lifting a floor loses no chalk, and shows the result of just the chalk that was on it.
pub fn Notebook.lift(edit self, yard: Courtyard) {
  claim @chalk_on(yard) == old @chalk_on(yard)
  claim @outcome_of(yard) == Report(yard, old @chalk_on(yard))
  claim old @is_lifted(yard.plot) or @entries.has(Entry.lifted(yard, old @chalk_on(yard)))
  claim every other: Plot {
    other == yard.plot or @entry(other) == (old self).entry(other)
  }

  chalk = @chalk_on(yard)
  @write(Entry.lifted(yard, chalk))
  proof report.equal_chalk_gives_equal_reports(yard, @chalk_on(yard), chalk)
}

// Takes out a floor's row, and gives the tiles whose chalk went with it.
pub fn Notebook.remove(edit self, plot: Plot) -> List<Int> {
  spec before = old @entry(plot)
  claim @rows() == (old @rows()).filter(it => it.plot != plot)
  claim if old @is_lifted(plot) {
    result.is_empty()
      and before is some(found)
      and @entry(plot) == Entry { ..found, is_removed: true }
  } else {
    @entry(plot) is none and result == (before?.chalked else [])
  }

  claim @latest == old @latest
  claim every other: Plot { other == plot or @entry(other) == (old self).entry(other) }

  index = @entries.find_where(it => it.plot == plot) else return []
  spec earlier = @entries
  proof the_other_rows(earlier, index)
  if not @entries[index].is_lifted() { return @entries.remove(index).chalked }
  @entries[index].is_removed = true
  prove @entries == earlier[..index] + [@entries[index]] + earlier[index + 1..]
  []
}

// Leaving out one floor's row leaves the rows of the entries on either side of its own.
proof fn the_other_rows(entries: [Entry], index: Int) {
  require 0 <= index < entries.size
  require every i, other in entries { i == index or other.plot != entries[index].plot }

  spec before = entries[..index].filter(it => it.has_row())
  spec after = entries[index + 1..].filter(it => it.has_row())
  claim entries.filter(it => it.has_row()).filter(it => it.plot != entries[index].plot)
    == before + after

  filter_all(before, it => it.plot != entries[index].plot)
  filter_all(after, it => it.plot != entries[index].plot)
}

// A floor that was lifted under earlier rules can have other branches and another bulge today.
fn Notebook.summary_today(self, yard: Courtyard) -> Summary? {
  saved = try @entry(yard.plot)?.summary
  Summary { ..summarize(try @outcome_of(yard)), score: saved.score }
}

pub fn Notebook.is_out_of_date(self, yard: Courtyard) -> Bool {
  claim result
    == (@outcome_of(yard) is some(shown)
      and @entry(yard.plot)?.summary is some(row)
      and not agrees_with(row, shown))

  @entry(yard.plot)?.summary != @summary_today(yard)
}

spec fn agrees_with(row: Summary, shown: Report) -> Bool {
  row.branches_found == shown.branches_found()
    and row.branches_showing == shown.branches_showing()
    and row.shallowest == shown.shallowest()?.bulge
}

// Brings a lifted floor's figures into line with the result that the page shows for it.
pub fn Notebook.revise(edit self, yard: Courtyard) {
  claim not @is_out_of_date(yard)
  claim @outcome_of(yard) == old @outcome_of(yard)
  claim @latest == old @latest and @entries.size == old @entries.size
  claim every i, earlier in old @entries {
    @entries[i] == earlier or (earlier.plot == yard.plot and earlier.is_lifted())
  }

  summary = @summary_today(yard) else return
  index = @entries.find_where(it => it.plot == yard.plot) else panic("a lifted floor has an entry")
  @entries[index].summary = summary
}

// A tab made `unsaved` from `before`, and other tabs have since made `saved` from it. This has the
// work of both, with the unsaved floors' rows on top.
pub fn merged(before: Notebook, unsaved: Notebook, saved: Notebook) -> Notebook {
  claim every plot: Plot {
    result.entry(plot) == settled(before.entry(plot), unsaved.entry(plot), saved.entry(plot))
  }

  var book = saved
  if saved.latest == before.latest { book.latest = unsaved.latest }
  changed = before.floors_unlike(unsaved) + unsaved.floors_unlike(before)
  for done, plot in changed {
    invariant every it: Plot {
      book.entry(it)
        == (if changed[..done].has(it) {
          settled(before.entry(it), unsaved.entry(it), saved.entry(it))
        } else {
          saved.entry(it)
        })
    }

    entry = settled(before.entry(plot), unsaved.entry(plot), saved.entry(plot))
    book = with_entry(book, plot, entry)
  }

  book
}

// The floors that have an entry here, and another or none in `other`.
fn Notebook.floors_unlike(self, other: Notebook) -> List<Plot> {
  claim every plot: Plot {
    result.has(plot) == (@entry(plot) is not none and @entry(plot) != other.entry(plot))
  }

  others = Set.of(other.entries)
  @entries.filter(it => not others.has(it)).map(it => it.plot)
}

// A lifted floor's row stays where it is, and any other goes on top.
fn with_entry(take book: Notebook, plot: Plot, entry: Entry?) -> Notebook {
  require entry is none or entry?.plot == plot
  claim result.entry(plot) == entry
  claim every other: Plot {
    other == plot or result.entry(other) == (old book).entry(other)
  }

  lifted_at = book.entries.find_where(it => it.plot == plot and it.is_lifted())
  if entry is some(kept) and lifted_at is some(index) {
    book.entries[index] = kept
  } else {
    book.entries.retain(it => it.plot != plot)
    if entry is some(kept) { book.entries.push(kept) }
  }

  book
}

// One floor's entry after a merge. If both sides changed it, a result that's saved stands, and
// otherwise the unsaved work counts as having come first.
fn settled(before: Entry?, unsaved: Entry?, saved: Entry?) -> Entry? {
  // If it's still unfinished, each tile that either side chalked or wiped is as that side left it.
  claim if saved is not none and not is_lifted(saved) and not is_lifted(unsaved) {
    every tile: Int {
      has_chalk(result, tile) == has_chalk(
        if has_chalk(unsaved, tile) == has_chalk(before, tile) { saved } else { unsaved },
        tile,
      )
    }
  }

  if unsaved == before { return saved }
  if saved is some(standing) and standing.is_lifted() {
    was_removed = is_lifted(before) and unsaved?.is_removed == true
    return Entry { ..standing, is_removed: standing.is_removed or was_removed }
  }

  if saved == before { return unsaved }
  if unsaved is some(lifted) and lifted.is_lifted() {
    return Entry { ..lifted, is_removed: lifted.is_removed or saved is none }
  }

  theirs = try saved
  touches = chalking.between(chalk_in(before), chalk_in(saved))
  Entry { ..theirs, chalked: chalking.applied(touches, chalk_in(unsaved)).keys() }
}

// What a merge must never cost either tab, on any one floor.
pub proof fn a_merge_undoes_nothing(
  before: Notebook,
  unsaved: Notebook,
  saved: Notebook,
  plot: Plot,
) {
  spec was = before.entry(plot)
  spec mine = unsaved.entry(plot)
  spec theirs = saved.entry(plot)
  spec now = merged(before, unsaved, saved).entry(plot)

  // A floor that only one side changed is as that side left it. If it was already lifted, all that
  // a player can have done is to remove its row.
  claim if mine == was { now == theirs }
  claim if theirs == was and not is_lifted(was) { now == mine }
  claim if is_lifted(was) and mine != was and mine?.is_removed == true {
    not is_lifted(theirs) or now?.is_removed == true
  }

  // A saved result stands, and an unsaved one gives way to nothing else.
  claim if theirs is some(it) and it.is_lifted() {
    now?.chalked == it.chalked and now?.summary == it.summary
  }

  claim if mine is some(it) and it != was and it.is_lifted() and not is_lifted(theirs) {
    now?.chalked == it.chalked and now?.summary == it.summary
  }

  // A row that another tab removed stays gone.
  claim if was is not none and theirs is none { not (now is some(it) and it.has_row()) }
  claim if theirs is some(it) and it.is_lifted() and it.is_removed { now == theirs }
}

spec fn has_chalk(entry: Entry?, tile: Int) -> Bool { entry is some(it) and it.chalked.has(tile) }

fn chalk_in(entry: Entry?) -> Chalk { Set.of(entry?.chalked else []) }

// Once a floor shows a result, it shows the same one whatever is written next.
pub fn the_first_result_stands(take book: Notebook, yard: Courtyard, later: Entry) -> Bool {
  claim result

  shown = book.outcome_of(yard) else return true
  book.write(later)
  book.outcome_of(yard) == shown
}

// A floor that has no row gets none from chalking, lifting, opening or removing another.
pub fn a_removed_row_stays_gone(
  book: Notebook,
  gone: Plot,
  yard: Courtyard,
  touches: Touches,
) -> Bool {
  claim result

  if yard.plot == gone or book.lists(gone) { return true }
  var touched = book, lifted = book, revised = book, tidied = book
  _ = touched.touch(yard, touches)
  lifted.lift(yard)
  revised.revise(yard)
  _ = tidied.remove(yard.plot)
  not (touched.lists(gone) or lifted.lists(gone) or revised.lists(gone) or tidied.lists(gone))
}

fn Notebook.lists(self, plot: Plot) -> Bool {
  claim result == (@entry(plot) is some(found) and found.has_row())

  @rows().any(it => it.plot == plot)
}

// The next floor under the same tree whose tiles are still down.
pub fn Notebook.next_after(self, plot: Plot) -> Plot {
  claim result.tree == plot.tree
  claim result == plot or not @is_lifted(result)
  claim @is_lifted(plot.next()) or result == plot.next()

  var next = plot.next()
  while next != plot and @is_lifted(next) { next = next.next() }

  next
}
