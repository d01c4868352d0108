import json
import ./revising
import ./stored { lifted, notebook_text }

test "new chalk replaces old, but nothing replaces a result" {
  var book = Notebook()
  book.write(Entry { plot: Plot {}, chalked: [4] })
  book.write(Entry { plot: Plot {}, chalked: [4, 5] })
  expect book.entry(Plot {}) == Entry { plot: Plot {}, chalked: [4, 5] }
  book.write(lifted(1, 40))
  book.write(lifted(1, 99))
  expect book.entries == [lifted(1, 40)]
}

test "the next floor passes over those of the same tree that have been lifted" {
  var book = Notebook()
  book.write(lifted(2, 40))
  book.write(lifted(3, 40))
  expect book.next_after(Plot {}).number == 4
  expect book.next_after(Plot { tree: :olive }).number == 2
}

test "an unfinished floor's chalk goes with its row, and the other rows keep their order" {
  var book = Notebook()
  unfinished = Entry { plot: Plot { number: 2 }, chalked: [4, 5] }
  for entry in [lifted(1, 40), unfinished, lifted(3, 50), lifted(4, 60)] { book.write(entry) }

  expect book.remove(unfinished.plot) == [4, 5]
  expect book.remove(unfinished.plot) == []
  expect book.entries == [lifted(1, 40), lifted(3, 50), lifted(4, 60)] and book.latest.number == 4
}

test "a lifted floor's result outlasts its row, which nothing brings back" {
  yard = Courtyard(Plot { number: 2 })
  var book = Notebook()
  book.write(lifted(2, 40))
  shown = book.outcome_of(yard)
  expect book.remove(yard.plot) == []
  _ = book.touch(yard, Map.of([7], tile => (tile, true)))
  book.lift(yard)
  revising.revise(edit book, yard)
  expect book.rows() == [] and shown is not none and book.outcome_of(yard) == shown
  expect book.next_after(Plot {}).number == 3
}

test "a notebook that was saved before rows could be removed has all of them" {
  book = json.decode<Notebook>(
    `{"latest":{"tree":"fig","number":2},"entries":[{"plot":{"tree":"fig","number":1},"chalked":[1],`
      + `"summary":{"score":40,"branches_found":1,"branches_showing":5,"shallowest":900}},`
      + `{"plot":{"tree":"fig","number":2},"chalked":[4]}]}`
  )

  expect book.rows() == [lifted(1, 40), Entry { plot: Plot { number: 2 }, chalked: [4] }]
}

test "saved text that has two entries for one floor isn't taken for a notebook" {
  expect json.try_decode<Notebook>(notebook_text([lifted(1, 40), lifted(2, 99)])) is not none
  expect json.try_decode<Notebook>(notebook_text([lifted(1, 40), lifted(1, 99)])) is none
}
