import json
import test_tabs { css, open_blank_tab, wait }
import ./courtyard { Plot }
import ./entries { Entry }
import ./player { figures, notebook_rows, open_saved, ringed_tiles, tiles_where }
import ./stored { lifted }

with test_tabs

test "a revision keeps the chalk and the score as they were saved, and the entries in order" {
  odd = Entry { ..lifted(1, 40), chalked: [1310, -1, 1310] }
  var book = Notebook()
  for entry in [odd, lifted(2, 99)] { book.write(entry) }

  revise(edit book, Courtyard(Plot {}))
  summary = Summary { score: 40, branches_found: 0, branches_showing: 5, shallowest: none }
  expect book.entries == [Entry { ..odd, summary }, lifted(2, 99)]
}

// What the page saved for two lifted floors, when a scribble found branches and a bulge was a
// crest. Cypress 3 has chalk everywhere, and fig 1 on the lower tiles of its main root. It's
// written out by hand, so that a change to today's format can't change it too.
fn earlier_notebook() -> Text {
  everything = List.filled_by(1823, tile => tile)
  lower = tiles_where(Courtyard(Plot {}), bed => bed is :root(0, push) and 300 <= push < 2500)
  `{"latest":{"tree":"fig","number":1},"entries":[`
    + `{"plot":{"tree":"cypress","number":3},"chalked":`
    + json.encode(everything)
    + `,"summary":{"score":23,"branches_found":9,"branches_showing":9,"shallowest":385}},`
    + `{"plot":{"tree":"fig","number":1},"chalked":`
    + json.encode(lower)
    + `,"summary":{"score":40,"branches_found":1,"branches_showing":5,"shallowest":2866}}]}`
}

// The same once fig 1's row has been put right. A save writes `is_removed` in every entry.
fn revised_notebook() -> Text {
  earlier_notebook()
    .replace(`"shallowest":2866`, `"shallowest":2492`)
    .replace(`}}`, `},"is_removed":false}`)
}

test "results from before the rules changed follow the new ones, and their rows do once opened" {
  set_time_limit(180s)
  tab = open_saved(earlier_notebook())
  expect not tab.has_text(css("main"), "couldn't be read")
  expect figures(tab) == ["40", "1 of 5", "2.49 mm", "83", "123", "0", "1,628"]
  expect ringed_tiles(tab, Courtyard(Plot {})) == [1310]
  tab.click("Notebook")
  tab.click("Cypress 3")
  wait(1s)
  expect figures(tab) == ["23", "0 of 9", "None", "429", "0", "1,394", "0"]
  expect tab.count(css(".excavation li", text: "smudged")) == 9
  rows: List<Text> = ["Fig 1 40 1 of 5 2.49 mm", "Cypress 3 23 0 of 9"]
  expect notebook_rows(tab) == rows
  tab.reload()
  expect notebook_rows(tab) == rows

  // The rows were saved, so they're right with neither floor open.
  tab.visit("/?tree=olive&floor=1")
  expect notebook_rows(tab) == rows
}

type Arrival = by_address | as_the_latest | by_tree_button | lifted_elsewhere | saved_over

test "however a lifted floor comes to be shown, its row is put right and nothing else changes" {
  set_time_limit(180s)
  earlier = earlier_notebook()
  tab = open_blank_tab()
  tab.set_reduced_motion(true)
  arrival: Arrival =
    each(:by_address, :as_the_latest, :by_tree_button, :lifted_elsewhere, :saved_over)
  if arrival != :lifted_elsewhere { tab.store(:local, "notebook", earlier) }
  tab.visit(match arrival {
    :as_the_latest => "/"
    :by_tree_button => "/?tree=olive&floor=1"
    else => "/?tree=fig&floor=1"
  })

  wait(1s)
  if arrival == :by_tree_button { tab.click("Fig bold") }
  if arrival is :lifted_elsewhere | :saved_over { tab.store(:local, "notebook", earlier) }
  wait(1s)
  expect notebook_rows(tab)[0] == "Fig 1 " + figures(tab)[..3].join(" ")
  expect tab.stored(:local, "notebook") == revised_notebook()
}

test "opening a floor whose row is right, or one that isn't lifted, saves nothing" {
  set_time_limit(120s)

  // A save would drop the spaces.
  spaced = earlier_notebook().replace(`"shallowest":2866`, `"shallowest":  2492`)
  tab = open_saved(spaced)
  tab.visit("/?tree=olive&floor=1")
  wait(1s)
  expect tab.stored(:local, "notebook") == spaced
}

test "the page opens on an old result without waiting to save its row" {
  set_time_limit(120s)
  earlier = earlier_notebook()
  tab = open_blank_tab()
  tab.store(:local, "notebook", earlier)

  // A hidden tab has no frames, so this stops the page just short of being painted.
  tab.hide()
  tab.visit("/")
  expect tab.is_visible("2.49 mm") and tab.stored(:local, "notebook") == earlier
  tab.show()
  wait(1s)
  expect tab.stored(:local, "notebook") == revised_notebook()
}
