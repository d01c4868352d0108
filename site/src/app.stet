import site
import widgets/dialog
import ./game
import ./moves
import ./results { Results }
import ./stage { Stage }
import ./toolbox { Toolbox }

const config = site.Config { base: "./", wasm: ["site/src/relief"] }

view Page() {
  <main class="dark">
    <header>
      <h1>"Roots Beneath the Mosaic"</h1>
    </header>
    <Stage/>
    <div class="panel">
      if game.outcome is some(report) {
        <Results report={report}/>
      } else {
        <Toolbox/>
        <button class="primary onward" on.click={moves.lift_tiles()}>"Lift the tiles"</button>
      }
    </div>
    <dialog.ConfirmDialog/>
  </main>
}
