const bold = Bed.root(0, 2000)
const faint = Bed.root(1, 300)
const hidden = Bed.root(2, 299)
const strip: List<Bed> = [bold, bold, faint, hidden, :bare, :bare, :bare, :bare, :bare, :bare]

test "each tile gets the verdict that its bed and its chalk call for" {
  judged = verdicts(strip, Set.of([0, 1, 4, 5, 6]))
  expect judged[..5] == [:found, :found, :missed, :left_alone, :falsely_marked]
  expect tally(judged) == Tally { found: 2, missed: 1, falsely_marked: 3, left_alone: 4 }
  expect tally(judged).score() == 33
}

test "a hidden root may be chalked or left" {
  expect score(strip, Set.of([0, 1, 2])) == 100
  expect score(strip, Set.of([0, 1, 2, 3])) == 100
}

test "chalk everywhere scores only the roots' share of the floor, and no chalk scores nothing" {
  expect score(strip, Set.of(List.filled_by(10, tile => tile))) == 40
  expect score(strip, Set()) == 0
}

test "chalk that's off the floor counts for nothing" {
  expect score(strip, Set.of([-1, 0, 1, 2, 10])) == 100
}

test "a floor needs a root that shows, and more bare tiles than rooted ones" {
  expect Ground.of(strip) is not none
  expect Ground.of([faint, :bare, :bare]) is not none
  expect Ground.of([]) is none
  expect Ground.of([hidden, :bare, :bare]) is none
  expect Ground.of([bold, hidden, :bare, :bare]) is none
}
