// The uncovered roots, with a label on each branch.
import browser
import ./game
import ./lifting
import ./picture { Easel }
import ./plane { Point, floor_width }
import ./report { Report, in_millimeters }
import ./trench
import ./zooming

// How far across and down the frame a place on the floor is.
fn percent(at: Point) -> Point { zooming.seen.in_frame(at) * (100.0 / floor_width) }

pub view Excavation(report: Report) {
  var is_uncovered = false

  // It stays drawn while it's put away, so that the tiles fly up only once.
  <div class="excavation" class.put-away={not game.shows_roots}>
    <canvas
      class="roots"
      role="img"
      aria-label="The roots, uncovered"
      on.mount={
        outcomes = report.branches.map(it => it.outcome(report.tally))
        easel = Easel.on(element, lifting.uncovered(game.yard, outcomes)) else return
        await lifting.uncover(easel, copy game.yard)
        @is_uncovered = true
        await picture.keep_painted(easel)
      }
    ></canvas>
    if @is_uncovered { <Labels report={report}/> }
  </div>
}

view Labels(report: Report) {
  live places = trench.label_places(game.yard.branches)

  if report.shallowest() is some(least) and trench.ring_place(game.yard, least) is some(at) {
    <span class="ring" style.left="{percent(at).x}%" style.top="{percent(at).y}%"></span>
  }
  <ul aria-label="Branches">
    for finding in report.branches {
      place = @places[finding.branch]
      outcome = finding.outcome(report.tally)
      <li
        class="branch-{outcome.name}"
        style.left="{percent(place).x}%"
        style.top="{percent(place).y}%"
      >
        match outcome {
          :found => "✓ {in_millimeters(finding.bulge)}"
          :smudged => "smudged"
          :missed => "missed"
          :too_deep => "too deep"
        }
      </li>
    }
  </ul>
}
