import ./stored { lifted }

test "a merge puts the unsaved floors on top in their order, and leaves the other rows in theirs" {
  var before = Notebook()
  for number in 1..=3 { before.write(lifted(number, 40)) }

  var unsaved = copy before, saved = copy before
  for number in [6, 5] { unsaved.write(lifted(number, 50)) }

  _ = unsaved.remove(Plot {})
  expect merged(before, unsaved, before) == unsaved
  saved.write(lifted(4, 60))
  book = merged(before, unsaved, saved)
  expect book.rows().map(it => Int(it.plot.number)) == [2, 3, 4, 6, 5] and book.latest.number == 4
}
