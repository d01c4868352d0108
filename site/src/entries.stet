// What the notebook keeps of one floor.
import json { Json }
import ./courtyard { Courtyard, Plot }
import ./report { Report }
import ./scoring { Chalk, Score }

// `shallowest` is in micrometers.
pub data Summary { score: Score, branches_found: Size, branches_showing: Size, shallowest: Size? }
pub Summary is Json

// `summary` is none until the floor's tiles are lifted. A lifted floor keeps its entry when its row
// `is_removed`, or it could be lifted again by a player who has seen its roots.
pub data Entry {
  plot: Plot,
  chalked: List<Int>,
  summary: Summary? = none,
  is_removed: Bool = false,
}

pub Entry is Json

pub fn Entry.is_lifted(self) -> Bool {
  claim result == (@summary is not none)

  @summary is not none
}

// A floor that has no entry hasn't been lifted.
pub fn is_lifted(entry: Entry?) -> Bool {
  claim result == (entry?.summary is not none)

  entry is some(it) and it.is_lifted()
}

// A floor whose chalk has all been washed off isn't worth a row.
pub fn Entry.has_row(self) -> Bool {
  if @is_lifted() { not @is_removed } else { not @chalked.is_empty() }
}

pub fn Entry.lifted(yard: Courtyard, chalk: Chalk) -> Entry {
  spec judged = Report(yard, chalk)
  claim result.plot == yard.plot and result.has_row()
  claim every tile: Int { result.chalked.has(tile) == chalk.has(tile) }
  claim result.summary is some(summary)
    and summary.score == judged.tally.score()
    and summary.branches_found == judged.branches_found()
    and summary.branches_showing == judged.branches_showing()
    and summary.shallowest == judged.shallowest()?.bulge

  Entry { plot: yard.plot, chalked: chalk.keys(), summary: summarize(Report(yard, chalk)) }
}

pub fn summarize(judged: Report) -> Summary {
  Summary {
    score: judged.tally.score(),
    branches_found: judged.branches_found(),
    branches_showing: judged.branches_showing(),
    shallowest: judged.shallowest()?.bulge,
  }
}

// Leaving out one floor's row leaves the rows of the entries on either side of its own.
pub proof fn the_other_rows(entries: [Entry], index: Int) {
  require 0 <= index < entries.size
  require every i, other in entries { i == index or other.plot != entries[index].plot }

  spec before = entries[..index].filter(it => it.has_row())
  spec after = entries[index + 1..].filter(it => it.has_row())
  claim entries.filter(it => it.has_row()).filter(it => it.plot != entries[index].plot)
    == before + after

  filter_all(before, it => it.plot != entries[index].plot)
  filter_all(after, it => it.plot != entries[index].plot)
}
