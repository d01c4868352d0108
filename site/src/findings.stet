// What became of each branch of the root, and the shallowest bulge that the player noticed.
import ./ground { Bed }
import ./scoring { Chalk }

pub type Outcome = found | missed | too_deep

// `raised` counts the tiles that a branch raises, and `chalked` those of them that have chalk.
// `bulge` is the rise of the highest one, in micrometers.
pub data Finding { key branch: Size, raised: Size, chalked: Size, bulge: Size }

// A branch is found once half of the tiles that it raises are chalked.
pub fn Finding.outcome(self) -> Outcome {
  if @raised == 0 { :too_deep } else if 2 * @chalked >= @raised { :found } else { :missed }
}

fn is_raised_by(bed: Bed, branch: Size) -> Bool {
  bed is :root(owner, _) and owner == branch and bed.is_raised()
}

pub fn finding(beds: [Bed], chalk: Chalk, branch: Size) -> Finding {
  // Nobody is told that they missed a branch, unless they left a tile of it that had moved.
  claim if result.outcome() == :missed {
    any tile, bed in beds { is_raised_by(bed, branch) and not chalk.has(tile) }
  }

  // Nor are they praised for one that they never touched.
  claim if result.outcome() == :found {
    any tile, bed in beds { is_raised_by(bed, branch) and chalk.has(tile) }
  }

  var raised = 0, chalked = 0, bulge = 0
  for tile, bed in beds {
    if not is_raised_by(bed, branch) { continue }
    raised += 1
    if chalk.has(tile) { chalked += 1 }
    bulge = max(bulge, bed.rise())
  }

  Finding { branch, raised, chalked, bulge }
}

// A bulge is measured at its crest. Otherwise the low tiles along the flank of a thick root would
// pass for a faint discovery.
pub fn shallowest(findings: [Finding]) -> Finding? {
  claim (result is none) == every other in findings { other.outcome() != :found }
  claim if result is some(least) { findings.has(least) and least.outcome() == :found }
  claim if result is some(least) {
    every other in findings { other.outcome() != :found or least.bulge <= other.bulge }
  }

  findings.filter(it => it.outcome() == :found).min_by(it => it.bulge)
}
