import site
import widgets/dialog
import widgets/tooltips
import ./game
import ./keys
import ./masthead { Masthead }
import ./moves
import ./results { Results }
import ./stage { Stage }
import ./toolbox { Toolbox }

const config = site.Config { base: "./", wasm: ["site/src/relief"] }

view Page() {
  <main class="dark" on.keydown={keys.press(event)}>
    <Masthead/>
    <Stage key={(game.yard.plot.tree, game.yard.plot.number)}/>
    <div class="panel">
      if game.outcome is some(report) {
        <Results report={report}/>
        <button
          class="primary onward"
          on.click={
            // This takes the place of "Lift the tiles", so a double click there mustn't press it.
            if event.click_count < 2 { moves.go_on() }
          }
        >
          "Next floor"
        </button>
      } else {
        <Toolbox/>
        <button class="primary onward" on.click={moves.lift_tiles()}>"Lift the tiles"</button>
      }
    </div>
    <keys.Help/>
    <tooltips.Tooltips/>
    <dialog.ConfirmDialog/>
  </main>
}
