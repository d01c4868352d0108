// What stands beside the floor once the tiles have been lifted.
import widgets/tabs
import ./findings { Outcome }
import ./game { Aspect }
import ./kneeling { Kneeling }
import ./moves
import ./report { Report, in_millimeters }
import ./saving
import ./sharing

pub view Results(report: Report) {
  live tally = report.tally

  <div class="score" tabindex="-1" autofocus>
    <p><strong>"{@tally.score()}"</strong>" / 100"</p>
    <h2>{report.remark()}</h2>
  </div>
  if saving.has_unsaved_result(game.yard.plot) {
    <p class="unsaved" role="alert">
      "This result couldn't be saved on this device. It will be lost if you leave before there's "
      "room for it."
    </p>
  }
  <dl class="discoveries">
    <div>
      <dt>"Branches found"</dt>
      <dd>"{report.branches_found()} of {report.branches_showing()}"</dd>
    </div>
    <div>
      <dt>"Shallowest bulge noticed"</dt>
      <dd>
        if report.shallowest() is some(least) { {in_millimeters(least.bulge)} } else { "None" }
      </dd>
    </div>
  </dl>
  <Kneeling>
    <dl class="tally">
      <div class="found"><dt>"Tiles found"</dt><dd>{@tally.found.with_commas()}</dd></div>
      <div class="missed"><dt>"Missed"</dt><dd>{@tally.missed.with_commas()}</dd></div>
      <div class="falsely-marked">
        <dt>"Falsely marked"</dt>
        <dd>{@tally.falsely_marked.with_commas()}</dd>
      </div>
      <div><dt>"Correctly left alone"</dt><dd>{@tally.left_alone.with_commas()}</dd></div>
    </dl>
  </Kneeling>
  <Aspects/>
  <div class="onward">
    <button on.click={sharing.copy_challenge(game.yard.plot, report)}>"Challenge a friend"</button>
    <button class="primary" on.click={moves.go_on()}>"Next floor"</button>
  </div>
}

// The colors of `bark`, in lifting.stet, as daylight shows them.
table swatch(outcome: Outcome) -> Literal {
  :found    => "rgb(218 194 145)"
  :smudged  => "rgb(132 92 165)"
  :missed   => "rgb(175 102 60)"
  :too_deep => "rgb(132 118 104)"
}

table look(outcome: Outcome) -> Str {
  :found    => "Pale: found. You chalked at least half of its raised tiles."
  :smudged  => "Violet: smudged. You chalked half or more, but most of your chalk was on bare floor, so no branch is found."
  :missed   => "Copper: missed. You chalked less than half."
  :too_deep => "Gray: too deep to move a tile. It never counts against you."
}

table legend(aspect: Aspect) -> Str {
  :roots   => "A found branch's bulge is the rise of its highest chalked tile. A ring marks the tile of the shallowest."
  :tracing => "Drag the lamp to see the signs that you missed. The score is the tiles that you found, as a share of those found, missed or falsely marked."
}

view Aspects() {
  <div class="aspects">
    <tabs.Tabs
      id="aspect"
      aria-label="What the floor shows"
      items={Aspect.all}
      selected={game.aspect}
      on.select={game.look_at(value)}
    >
      view label(aspect) { {aspect.label} }
    </tabs.Tabs>
    <tabs.Panel id="aspect">
      <div class="small-print">
        if game.aspect == :roots {
          <ul class="looks" aria-label="The colors of the branches">
            for outcome in Outcome.all {
              <li>
                <svg viewBox="0 0 3 2" aria-hidden="true">
                  <rect width="3" height="2" rx="0.6" fill={swatch(outcome)}/>
                </svg>
                {look(outcome)}
              </li>
            }
          </ul>
        }
        <p>{legend(game.aspect)}</p>
      </div>
    </tabs.Panel>
  </div>
}
