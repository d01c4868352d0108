import site
import widgets/dialog
import widgets/toasts
import widgets/tooltips
import ./drags
import ./game
import ./journal
import ./keys
import ./lamp
import ./masthead { Masthead }
import ./merging
import ./moves
import ./notebook { Notebook }
import ./pinch
import ./report { Report }
import ./results { Results }
import ./revising
import ./saving
import ./stage { Stage }
import ./toolbox { Toolbox }

const config = site.Config { base: "./", wasm: ["site/src/relief"] }

// Every result that the page shows comes from the notebook, where a floor's first one stands.
claim never uses Report.new except [Notebook.outcome_of, Notebook.lift]

// And nothing else writes to the browser's storage, where it could replace the notebook.
claim never uses Storage.set except [
  saving.touch,
  saving.lift,
  saving.revise,
  saving.note_visit,
  saving.remove,
  saving.save_on_leaving,
]

// Only chalking, lifting and a merge of unsaved work put an entry in the notebook.
claim never uses Notebook.write except [Notebook.touch, Notebook.lift, merging.merged]

// A lifted floor's figures change only to those of the result that the page shows for it.
claim never uses Notebook.amend except [revising.revise]

// A row is removed by the notebook's dialog, or by a merge that carries over a tab's removal. An
// unfinished floor also has no row once its last chalk has gone.
claim never uses Notebook.remove except [journal.Journal, merging.merged]

// Only a tool that's dragged or worked by its keys draws or moves the lamp. A pinch can put the
// lamp back, and a new floor gives it a new place.
claim never uses game.stroke except [drags.drag_tool, keys.work_tool]
claim never uses lamp.move_to except [drags.drag_tool, keys.work_tool]
claim never uses lamp.put_back except [pinch.start]
claim never uses lamp.reset except [moves.open]

view Page() {
  <main class="dark" on.keydown={keys.press(event)}>
    <Masthead/>
    <Stage key={(game.yard.plot.tree, game.yard.plot.number)}/>
    <div class="panel">
      if game.outcome is some(report) {
        <Results report={report}/>
      } else {
        <Toolbox/>
      }
    </div>
    <keys.Help/>
    <toasts.ToastList/>
    <tooltips.Tooltips/>
    <dialog.ConfirmDialog/>
  </main>
}
