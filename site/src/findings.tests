const beds: List<Bed> = [
  :root(0, 2500), :root(0, 310), :bare,
  :root(1, 700), :root(1, 900), :root(1, 400), :root(1, 100),
  :root(2, 250),
]

const careful = Tally { found: 2, missed: 3, falsely_marked: 2, left_alone: 1 }
const scribble = Tally { ..careful, falsely_marked: 3 }

fn survey(chalked: [Int]) -> List<Finding> {
  List.filled_by(3, branch => finding(beds, Set.of(chalked), branch))
}

test "a branch is judged only by the tiles that it raises" {
  expect survey([3, 6])[1] == Finding { branch: 1, raised: 3, chalked: 1, peak: 3, bulge: 700 }
}

test "half of a branch is enough, and one that raises nothing is never missed" {
  expect survey([1, 3]).map(it => it.outcome(careful)) == [:found, :missed, :too_deep]
  expect survey([3, 5, 7]).map(it => it.outcome(careful)) == [:missed, :found, :too_deep]
}

test "a scribble smudges the branches that it would have found, and notices no bulge" {
  expect survey([1, 3]).map(it => it.outcome(scribble)) == [:smudged, :missed, :too_deep]
  expect shallowest(survey([1, 3]), scribble) is none
}

test "the shallowest bulge is the least of the found branches' highest chalked tiles" {
  expect shallowest(survey([0, 1, 5]), careful)?.bulge == 2500
  expect shallowest(survey([0, 1, 3, 5]), careful)?.bulge == 700
  expect shallowest(survey([0, 1, 3, 4]), careful)?.bulge == 900
  expect shallowest(survey([1, 3, 4]), careful)?.bulge == 310
  expect shallowest(survey([2, 7]), careful) is none
}

test "a tie goes to the earliest branch, and then to its earliest tile that has chalk" {
  level: List<Bed> = [:root(1, 500), :root(0, 500), :root(0, 500), :root(0, 500)]
  tied = List.filled_by(2, branch => finding(level, Set.of([3, 2, 0]), branch))
  expect shallowest(tied, careful)
    == Finding { branch: 0, raised: 3, chalked: 2, peak: 2, bulge: 500 }
}
