// What became of each branch of the root, and the shallowest bulge that the player noticed.
import ./ground { Bed }
import ./scoring { Chalk }

pub type Outcome = found | missed | too_deep

// `raised` counts the tiles that a branch raises, and `chalked` those of them that have chalk.
// `bulge` is the rise of the highest one, in micrometers.
pub data Finding { key branch: Size, raised: Size, chalked: Size, bulge: Size }

// A branch is found once half of the tiles that it raises are chalked.
pub fn Finding.outcome(self) -> Outcome {
  claim (result == :too_deep) == (@raised == 0)
  claim (result == :missed) == (@chalked < @raised - @chalked)

  if @raised == 0 { :too_deep } else if 2 * @chalked >= @raised { :found } else { :missed }
}

fn is_raised_by(bed: Bed, branch: Size) -> Bool {
  bed is :root(owner, _) and owner == branch and bed.is_raised()
}

// How far a branch raises a tile, as README.md has it. Only claims use this, so that a slip in the
// code above can't change them too.
spec fn rise_from(branch: Int, bed: Bed) -> Int {
  if bed is :root(owner, push) and owner == branch and push >= 300 { push } else { 0 }
}

pub fn finding(beds: [Bed], chalk: Chalk, branch: Size) -> Finding {
  spec tiles = range_list(0, beds.size)
  claim result.branch == branch
  claim result.raised == tiles.count(it => rise_from(branch, beds[it]) > 0)
  claim result.chalked == tiles.count(it => rise_from(branch, beds[it]) > 0 and chalk.has(it))

  // The bulge is the rise of one of the branch's tiles, and none of them is higher.
  claim every bed in beds { rise_from(branch, bed) <= result.bulge }
  claim if result.raised == 0 {
    result.bulge == 0
  } else {
    result.bulge >= 300 and beds.has(Bed.root(branch, result.bulge))
  }

  // Nobody is told that they missed a branch, unless they left a tile of it that had moved.
  claim if result.outcome() == :missed {
    any tile, bed in beds { rise_from(branch, bed) > 0 and not chalk.has(tile) }
  }

  // Nor are they praised for one that they never touched.
  claim if result.outcome() == :found {
    any tile, bed in beds { rise_from(branch, bed) > 0 and chalk.has(tile) }
  }

  var raised = 0, chalked = 0, bulge = 0
  for tile, bed in beds {
    if not is_raised_by(bed, branch) { continue }
    raised += 1
    if chalk.has(tile) { chalked += 1 }
    bulge = max(bulge, bed.rise())
  }

  Finding { branch, raised, chalked, bulge }
}

// A root that raises nothing has no say in what becomes of any branch.
pub proof fn hidden_roots_change_no_finding(
  beds: [Bed],
  without_hidden: [Bed],
  chalk: Chalk,
  branch: Size,
) {
  require without_hidden.size == beds.size
  require every tile, bed in beds {
    without_hidden[tile] == if bed.is_raised() { bed } else { Bed.bare }
  }

  claim finding(beds, chalk, branch) == finding(without_hidden, chalk, branch)
}

// A bulge is measured at its crest. Otherwise the low tiles along the flank of a thick root would
// pass for a faint discovery.
pub fn shallowest(findings: [Finding]) -> Finding? {
  claim (result is none) == every other in findings { other.outcome() != :found }
  claim if result is some(least) { findings.has(least) and least.outcome() == :found }
  claim if result is some(least) {
    every other in findings { other.outcome() != :found or least.bulge <= other.bulge }
  }

  findings.filter(it => it.outcome() == :found).min_by(it => it.bulge)
}
