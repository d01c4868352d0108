import site
import widgets/dialog
import widgets/toasts
import widgets/tooltips
import ./game
import ./keys
import ./masthead { Masthead }
import ./results { Results }
import ./stage { Stage }
import ./toolbox { Toolbox }

const config = site.Config { base: "./", wasm: ["site/src/relief"] }

view Page() {
  <main class="dark" on.keydown={keys.press(event)}>
    <Masthead/>
    <Stage key={(game.yard.plot.tree, game.yard.plot.number)}/>
    <div class="panel">
      if game.outcome is some(report) {
        <Results report={report}/>
      } else {
        <Toolbox/>
      }
    </div>
    <keys.Help/>
    <toasts.ToastList/>
    <tooltips.Tooltips/>
    <dialog.ConfirmDialog/>
  </main>
}
