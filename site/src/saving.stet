// Keeps the notebook in the browser, and the floor's name in the address.
import router
import storage
import widgets/toasts
import ./chalking { Touches }
import ./courtyard { Courtyard, FloorNumber, Plot }
import ./notebook { Notebook }
import ./roots { Tree }

live slot = storage.slot("notebook", Notebook())
pub live book = @slot.value

// The slot copies such text to "notebook.unread" before it saves over it.
task warn_if_unreadable {
  run while @slot.is_unreadable

  toasts.show(
    "Your saved notebook couldn't be read, so it's been set aside for a new one.",
    kind: :warning,
    duration: 0s,
  )
}

pub fn opening_plot() -> Plot { plot_in_address() else @book.latest }

fn plot_in_address() -> Plot? {
  tree = try Tree.from_name(try router.query("tree"))
  Plot { tree, number: try FloorNumber.of(try (try router.query("floor")).to_int()) }
}

pub fn put_in_address(plot: Plot) { router.replace("?tree={plot.tree.name}&floor={plot.number}") }

pub fn note_visit(yard: Courtyard) {
  @slot.change(it => {
    it.latest = yard.plot
    it.revise(yard)
  })
}

// Gives the touches that made a difference.
pub fn touch(yard: Courtyard, touches: Touches) -> Touches {
  @slot.change(it => it.touch(yard, touches))
}

pub fn lift(yard: Courtyard) { @slot.change(it => it.lift(yard)) }

// Gives the tiles whose chalk went with the row.
pub fn remove(plot: Plot) -> List<Int> { @slot.change(it => it.remove(plot)) }

// A long notebook is slow to save, so this lets the page be painted first, which takes two frames.
pub action revise(yard: Courtyard) {
  overlap if running

  for _ in 0..2 { _ = await Window.next_frame() }
  @slot.change(it => it.revise(yard))
}
