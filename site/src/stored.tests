// Notebooks for tests to start from, in today's format, and what the page has stored. Text that
// pins an earlier format is written out by hand, as in pinned.tests, and mustn't come from here.
import json { Json }
import test_tabs { BrowserTab }
import ./courtyard { FloorNumber, Plot }
import ./entries { Entry, Summary }
import ./notebook { Notebook }
import ./scoring { Score }

// A fig floor with a made-up result.
pub fn lifted(number: FloorNumber, score: Score) -> Entry {
  summary = Summary { score, branches_found: 1, branches_showing: 5, shallowest: 900 }
  Entry { plot: Plot { number }, chalked: [1], summary }
}

// A fig floor that hasn't been lifted.
pub fn unfinished(number: FloorNumber, chalked: [Int]) -> Entry {
  Entry { plot: Plot { number }, chalked }
}

// A Notebook without its rules, so that a test can save what no player could.
data Unchecked { latest: Plot, entries: List<Entry> }
Unchecked is Json

// The page opens on `latest`, if its address names no floor.
pub fn notebook_text(entries: [Entry], latest: Plot = Plot {}) -> Text {
  json.encode(Unchecked { latest, entries })
}

pub fn stored_notebook(tab: BrowserTab) -> Notebook {
  json.decode<Notebook>(tab.stored(:local, "notebook") else return Notebook())
}

// The chalk on fig 1, as it's saved.
pub fn chalked_tiles(tab: BrowserTab) -> List<Int> {
  (stored_notebook(tab).entry(Plot {})?.chalked else []).sorted()
}
