// Keeps the notebook in the browser, and the floor's name in the address.
import router
import storage
import ./courtyard { Courtyard, FloorNumber, Plot }
import ./notebook { Entry, Notebook, Summary }
import ./report { Report }
import ./roots { Tree }
import ./scoring { Chalk }

live slot = storage.slot("notebook", Notebook())
pub live book = @slot.value

pub fn opening_plot() -> Plot { plot_in_address() else @book.latest }

fn plot_in_address() -> Plot? {
  tree = try Tree.from_name(try router.query("tree"))
  Plot { tree, number: try FloorNumber.of(try (try router.query("floor")).to_int()) }
}

pub fn note_visit(plot: Plot) {
  @slot.change(it => it.latest = plot)
  router.replace("?tree={plot.tree.name}&floor={plot.number}")
}

// What's saved may have been changed by hand, so it can name tiles that aren't there.
pub fn chalk_on(yard: Courtyard) -> Chalk {
  entry = @book.entry(yard.plot) else return Set()
  Set.of(entry.chalked.filter(tile => 0 <= tile < yard.slabs.size))
}

pub fn outcome_of(yard: Courtyard) -> Report? {
  if @book.is_lifted(yard.plot) { Report(yard, chalk_on(yard)) } else { none }
}

pub fn save(plot: Plot, chalk: Chalk, outcome: Report?) {
  entry = Entry { plot, chalked: chalk.keys(), summary: outcome.map(summarize) }
  @slot.change(it => it.write(entry))
}

fn summarize(judged: Report) -> Summary {
  Summary {
    score: judged.tally.score(),
    branches_found: judged.branches_found(),
    branches_showing: judged.branches_showing(),
    shallowest: judged.shallowest()?.bulge,
  }
}
