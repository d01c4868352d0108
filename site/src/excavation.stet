// The uncovered roots, with a label on each branch.
import browser
import ./game
import ./lifting
import ./plane { floor_width }
import ./report { Report, in_millimeters }
import ./trench

fn percent(coordinate: F64) -> F64 { 100.0 * coordinate / floor_width }

pub view Excavation(report: Report) {
  var is_uncovered = false

  // It stays drawn while it's put away, so that the tiles fly up only once.
  <div class="excavation" class.put-away={not game.shows_roots}>
    <canvas
      class="roots"
      role="img"
      aria-label="The roots, uncovered"
      on.mount={
        outcomes = report.branches.map(it => it.outcome(report.tally))
        await lifting.uncover(element, copy game.yard, outcomes)
        @is_uncovered = true
      }
    ></canvas>
    if @is_uncovered { <Labels report={report}/> }
  </div>
}

view Labels(report: Report) {
  live places = trench.label_places(game.yard.branches)

  if report.shallowest() is some(least) and trench.ring_place(game.yard, least) is some(at) {
    <span class="ring" style.left="{percent(at.x)}%" style.top="{percent(at.y)}%"></span>
  }
  <ul aria-label="Branches">
    for finding in report.branches {
      place = @places[finding.branch]
      outcome = finding.outcome(report.tally)
      <li
        class="branch-{outcome.name}"
        style.left="{percent(place.x)}%"
        style.top="{percent(place.y)}%"
      >
        match outcome {
          :found => "✓ {in_millimeters(finding.bulge)}"
          :smudged => "smudged"
          :missed => "missed"
          :too_deep => "too deep"
        }
      </li>
    }
  </ul>
}
