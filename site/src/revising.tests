import ./courtyard { Plot }
import ./entries { Entry }
import ./stored { lifted }

test "a revision keeps the chalk and the score as they were saved, and the entries in order" {
  odd = Entry { ..lifted(1, 40), chalked: [1310, -1, 1310] }
  var book = Notebook()
  for entry in [odd, lifted(2, 99)] { book.write(entry) }

  revise(edit book, Courtyard(Plot {}))
  summary = Summary { score: 40, branches_found: 0, branches_showing: 5, shallowest: none }
  expect book.entries == [Entry { ..odd, summary }, lifted(2, 99)]
}
