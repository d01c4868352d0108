// What stands beside the floor once the tiles have been lifted.
import widgets/tabs
import ./game { Aspect }
import ./moves
import ./report { Report, in_millimeters }
import ./sharing

pub view Results(report: Report) {
  live tally = report.tally

  <div class="score" tabindex="-1" autofocus>
    <p><strong>"{@tally.score()}"</strong>" / 100"</p>
    <h2>{report.remark()}</h2>
  </div>
  <dl class="discoveries">
    <div>
      <dt>"Branches found"</dt>
      <dd>"{report.branches_found()} of {report.branches_showing()}"</dd>
    </div>
    <div>
      <dt>"Shallowest bulge noticed"</dt>
      <dd>
        if report.shallowest() is some(least) { {in_millimeters(least.bulge)} } else { "None" }
      </dd>
    </div>
  </dl>
  <dl class="tally">
    <div class="found"><dt>"Tiles found"</dt><dd>{@tally.found.with_commas()}</dd></div>
    <div class="missed"><dt>"Missed"</dt><dd>{@tally.missed.with_commas()}</dd></div>
    <div class="falsely-marked">
      <dt>"Falsely marked"</dt>
      <dd>{@tally.falsely_marked.with_commas()}</dd>
    </div>
    <div><dt>"Correctly left alone"</dt><dd>{@tally.left_alone.with_commas()}</dd></div>
  </dl>
  <Aspects/>
  <div class="onward">
    <button on.click={sharing.copy_challenge(game.yard.plot, report)}>"Challenge a friend"</button>
    <button class="primary" on.click={moves.go_on()}>"Next floor"</button>
  </div>
}

table legend(aspect: Aspect) -> Str {
  :roots   => "Pale branches are those where you chalked at least half of the raised tiles, and a ring marks the crest of the shallowest. A root too deep to move a tile never counts against you."
  :tracing => "Drag the lamp to see the signs that you missed. The score is the tiles that you found, as a share of those found, missed or falsely marked."
}

view Aspects() {
  <div class="aspects">
    <tabs.Tabs
      id="aspect"
      aria-label="What the floor shows"
      items={Aspect.all}
      selected={game.aspect}
      on.select={game.look_at(value)}
    >
      view label(aspect) { {aspect.label} }
    </tabs.Tabs>
    <tabs.Panel id="aspect"><p class="small-print">{legend(game.aspect)}</p></tabs.Panel>
  </div>
}
