// What the browser keeps: the chalk on each floor, and how the lifted ones turned out.
import json { Json }
import ./chalking { Touches }
import ./courtyard { Courtyard, Plot }
import ./entries { Entry, Summary, is_lifted }
import ./report { Report }
import ./scoring { Chalk, Score }

pub type Notebook { pub latest: Plot = Plot {}, pub readonly entries: List<Entry> = [] }
  // A floor has one entry at most. Saved text is tested for this as it's read.
  // allow(slow-guard): there's an entry only for a floor that someone has played by hand.
  claim every later in 0..@entries.size {
    every earlier in 0..later { @entries[earlier].plot != @entries[later].plot }
  }

  // No method changes a lifted floor's chalk or score, even one that's added later.
  claim every method {
    every earlier in old @entries {
      not earlier.is_lifted() or any later in @entries {
        later.plot == earlier.plot
          and later.chalked == earlier.chalked
          and later.summary?.score == earlier.summary?.score
      }
    }
  }

  // Only `amend` changes its other figures.
  claim every method except [amend] {
    every earlier in old @entries {
      not earlier.is_lifted()
        or any later in @entries { later == Entry { ..earlier, is_removed: later.is_removed } }
    }
  }

  // Only `remove` takes its row away, whether for the player or for a merge, and none brings that
  // back.
  claim every method except [remove] {
    every earlier in old @entries {
      not earlier.is_lifted() or any later in @entries {
        later.plot == earlier.plot and later.is_removed == earlier.is_removed
      }
    }
  }

pub Notebook is Json

pub fn Notebook.new() -> Notebook { Notebook {} }

pub fn Notebook.entry(self, plot: Plot) -> Entry? {
  claim if result is some(found) { found.plot == plot and @entries.has(found) }
  claim every other in @entries { other.plot != plot or result == other }

  @entries.first_where(it => it.plot == plot)
}

pub fn Notebook.is_lifted(self, plot: Plot) -> Bool {
  claim result == is_lifted(@entry(plot))

  @entries.any(it => it.plot == plot and it.is_lifted())
}

// The entries that the player is shown, oldest first.
pub fn Notebook.rows(self) -> List<Entry> {
  claim every listed in result { @entries.has(listed) }
  claim every listed in @entries {
    result.has(listed)
      == (if listed.is_lifted() { not listed.is_removed } else { listed.chalked.size > 0 })
  }

  @entries.filter(it => it.has_row())
}

// What's saved may have been changed by hand, so it can name tiles that aren't there.
pub fn Notebook.chalk_on(self, yard: Courtyard) -> Chalk {
  claim every tile: Int {
    result.has(tile)
      == (0 <= tile < yard.slabs.size
        and @entry(yard.plot) is some(found)
        and found.chalked.has(tile))
  }

  entry = @entry(yard.plot) else return Set()
  Set.of(entry.chalked.filter(tile => 0 <= tile < yard.slabs.size))
}

// The result that the page shows for a floor. It's none until the tiles are lifted.
pub fn Notebook.outcome_of(self, yard: Courtyard) -> Report? {
  claim (result is not none) == @is_lifted(yard.plot)
  claim if result is some(shown) { shown == Report(yard, @chalk_on(yard)) }

  if @is_lifted(yard.plot) { Report(yard, @chalk_on(yard)) } else { none }
}

// Puts an entry on top, in place of its floor's last one. But a floor's first result stands, since
// after that the player has seen its roots.
pub fn Notebook.write(edit self, entry: Entry) {
  claim every earlier in old @entries {
    if earlier.plot != entry.plot or earlier.is_lifted() { @entries.has(earlier) }
  }

  claim old @is_lifted(entry.plot) or @entries.has(entry)
  claim if old @is_lifted(entry.plot) { identical(@entries, old @entries) }
  claim every later in @entries { later == entry or (old @entries).has(later) }

  @latest = entry.plot
  if @is_lifted(entry.plot) { return }
  @entries.retain(it => it.plot != entry.plot)
  @entries.push(entry)
}

// Chalks and wipes some tiles of a floor, and gives the touches that made a difference.
pub fn Notebook.touch(edit self, yard: Courtyard, touches: Touches) -> Touches {
  spec before = old @chalk_on(yard)
  claim if old @is_lifted(yard.plot) { identical(@entries, old @entries) }
  claim if not old @is_lifted(yard.plot) {
    every tile in 0..yard.slabs.size {
      @chalk_on(yard).has(tile) == (touches.get(tile) else before.has(tile))
    }
  }

  claim @is_lifted(yard.plot) == old @is_lifted(yard.plot)
  claim every other: Plot {
    other == yard.plot or @entry(other) == (old self).entry(other)
  }

  if @is_lifted(yard.plot) { return Map() }
  chalk = @chalk_on(yard)
  @write(Entry { plot: yard.plot, chalked: chalking.applied(touches, chalk).keys() })
  chalking.effective(touches, chalk)
}

// Lifting a floor loses no chalk, and shows the result of just the chalk that was on it.
pub fn Notebook.lift(edit self, yard: Courtyard) {
  claim @chalk_on(yard) == old @chalk_on(yard)
  claim @outcome_of(yard) == Report(yard, old @chalk_on(yard))
  claim old @is_lifted(yard.plot) or @entries.has(Entry.lifted(yard, old @chalk_on(yard)))
  claim every other: Plot {
    other == yard.plot or @entry(other) == (old self).entry(other)
  }

  chalk = @chalk_on(yard)
  @write(Entry.lifted(yard, chalk))
  proof report.equal_chalk_gives_equal_reports(yard, @chalk_on(yard), chalk)
}

// Gives a lifted floor other figures for its branches and its bulge.
pub fn Notebook.amend(edit self, plot: Plot, summary: Summary) {
  proved require @entry(plot)?.summary?.score == summary.score

  index = @entries.find_where(it => it.plot == plot) else panic("a lifted floor has an entry")
  @entries[index].summary = summary
}

// Takes out a floor's row, and gives the tiles whose chalk went with it.
pub fn Notebook.remove(edit self, plot: Plot) -> List<Int> {
  spec before = old @entry(plot)
  claim @rows() == (old @rows()).filter(it => it.plot != plot)
  claim if old @is_lifted(plot) {
    result.is_empty()
      and before is some(found)
      and @entry(plot) == Entry { ..found, is_removed: true }
  } else {
    @entry(plot) is none and result == (before?.chalked else [])
  }

  claim @latest == old @latest
  claim every other: Plot { other == plot or @entry(other) == (old self).entry(other) }

  index = @entries.find_where(it => it.plot == plot) else return []
  spec earlier = @entries
  proof entries.the_other_rows(earlier, index)
  if not @entries[index].is_lifted() { return @entries.remove(index).chalked }
  @entries[index].is_removed = true
  prove @entries == earlier[..index] + [@entries[index]] + earlier[index + 1..]
  []
}

// The next floor under the same tree whose tiles are still down.
pub fn Notebook.next_after(self, plot: Plot) -> Plot {
  claim result.tree == plot.tree
  claim result == plot or not @is_lifted(result)
  claim @is_lifted(plot.next()) or result == plot.next()

  var next = plot.next()
  while next != plot and @is_lifted(next) { next = next.next() }

  next
}
