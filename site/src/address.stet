// An address such as "?tree=olive&floor=12" names a floor.
import browser
import router
import ./courtyard { FloorNumber, Plot }
import ./roots { Tree }

fn query_for(plot: Plot) -> Href { "?tree={plot.tree.name}&floor={plot.number}" }

// This is none if the page's address names no floor that exists.
pub fn named_plot() -> Plot? {
  tree = try Tree.from_name(try router.query("tree"))
  Plot { tree, number: try FloorNumber.of(try (try router.query("floor")).to_int()) }
}

pub fn show(plot: Plot) { router.replace(query_for(plot)) }

// The whole address, for someone else to open.
pub fn link_to(plot: Plot) -> Text {
  "{window.location.origin}{window.location.pathname}{query_for(plot)}"
}
