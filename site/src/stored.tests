// Notebooks for tests to start from.
import ./courtyard { FloorNumber, Plot }
import ./entries { Entry, Summary }
import ./scoring { Score }

// A fig floor with a made-up result.
pub fn lifted(number: FloorNumber, score: Score) -> Entry {
  summary = Summary { score, branches_found: 1, branches_showing: 5, shallowest: 900 }
  Entry { plot: Plot { number }, chalked: [1], summary }
}
