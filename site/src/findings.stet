// What became of each branch of the root, and the shallowest bulge that the player noticed.
import ./ground { Bed }
import ./scoring { Chalk, Tally }

pub type Outcome = found | smudged | missed | too_deep

// `raised` counts the tiles that a branch raises, and `chalked` those of them that have chalk.
// `peak` is the highest one that has chalk, and `bulge` is its rise in micrometers.
pub data Finding { key branch: Size, raised: Size, chalked: Size, peak: Size?, bulge: Size }

// A branch is found once half of the tiles that it raises are chalked, unless the whole tracing,
// which `tally` counts, is a scribble.
pub fn Finding.outcome(self, tally: Tally) -> Outcome {
  claim (result == :too_deep) == (@raised == 0)
  claim (result == :missed) == (@chalked < @raised - @chalked)
  claim (result == :smudged) == (0 < @raised <= 2 * @chalked and tally.falsely_marked > tally.found)

  if @raised == 0 { return :too_deep }
  if 2 * @chalked < @raised { return :missed }
  if tally.is_scribble() { :smudged } else { :found }
}

fn is_raised_by(bed: Bed, branch: Size) -> Bool {
  bed is :root(owner, _) and owner == branch and bed.is_raised()
}

// How far a branch raises a tile, as README.md has it. Only claims use this, so that a slip in the
// code above can't change them too.
spec fn rise_from(branch: Int, bed: Bed) -> Int {
  if bed is :root(owner, push) and owner == branch and push >= 300 { push } else { 0 }
}

pub fn finding(beds: [Bed], chalk: Chalk, branch: Size) -> Finding {
  spec tiles = range_list(0, beds.size)
  claim result.branch == branch
  claim result.raised == tiles.count(it => rise_from(branch, beds[it]) > 0)
  claim result.chalked == tiles.count(it => rise_from(branch, beds[it]) > 0 and chalk.has(it))

  // The peak is one of the branch's chalked tiles. None is higher, and no earlier one is as high.
  claim (result.peak is none) == (result.chalked == 0)
  claim if result.peak is some(peak) {
    chalk.has(peak) and result.bulge >= 300 and beds.get(peak) == Bed.root(branch, result.bulge)
  } else {
    result.bulge == 0
  }

  claim every tile, bed in beds {
    not chalk.has(tile) or rise_from(branch, bed) <= result.bulge
  }

  claim if result.peak is some(peak) {
    every tile in 0..peak {
      not chalk.has(tile) or rise_from(branch, beds[tile]) < result.bulge
    }
  }

  // Nobody is told that they missed a branch, unless they left a tile of it that had moved.
  claim if any tally: Tally { result.outcome(tally) == :missed } {
    any tile, bed in beds { rise_from(branch, bed) > 0 and not chalk.has(tile) }
  }

  // Nor are they praised for one that they never touched.
  claim if any tally: Tally { result.outcome(tally) == :found } {
    any tile, bed in beds { rise_from(branch, bed) > 0 and chalk.has(tile) }
  }

  var raised = 0, chalked = 0, peak: Size? = none, bulge = 0
  for tile, bed in beds {
    if not is_raised_by(bed, branch) { continue }
    raised += 1
    if not chalk.has(tile) { continue }
    chalked += 1
    if bed.rise() > bulge { (peak, bulge) = (tile, bed.rise()) }
  }

  Finding { branch, raised, chalked, peak, bulge }
}

// Chalk over a root that raises nothing can save a tracing from being a scribble. Such a root has
// no other say in what becomes of any branch.
pub proof fn hidden_roots_never_count_against_a_branch(
  beds: [Bed],
  without_hidden: [Bed],
  chalk: Chalk,
  branch: Size,
) {
  require without_hidden.size == beds.size
  require every tile, bed in beds {
    without_hidden[tile] == if bed.is_raised() { bed } else { Bed.bare }
  }

  spec measured = finding(beds, chalk, branch)
  claim measured == finding(without_hidden, chalk, branch)

  spec better = scoring.tally(scoring.verdicts(beds, chalk))
  spec worse = scoring.tally(scoring.verdicts(without_hidden, chalk))
  claim measured.outcome(better) == measured.outcome(worse)
    or (measured.outcome(better) == :found and measured.outcome(worse) == :smudged)

  prove better.found >= worse.found
  prove better.falsely_marked <= worse.falsely_marked
}

// A bulge is measured at its highest chalked tile. Otherwise the low tiles along the flank of a
// thick root would pass for a faint discovery. A tie goes to the earliest branch.
pub fn shallowest(findings: [Finding], tally: Tally) -> Finding? {
  claim (result is none) == every other in findings { other.outcome(tally) != :found }
  claim if result is some(least) { findings.has(least) and least.outcome(tally) == :found }
  claim if result is some(least) {
    every other in findings {
      other.outcome(tally) != :found or (least.bulge, least.branch) <= (other.bulge, other.branch)
    }
  }

  findings.filter(it => it.outcome(tally) == :found).min_by(it => (it.bulge, it.branch))
}
