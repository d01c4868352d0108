// All that the player learns by lifting the tiles.
import ./courtyard { Courtyard }
import ./findings { Finding }
import ./ground { Bed }
import ./scoring { Chalk, Tally, Verdict }

pub type Report {
  pub readonly verdicts: List<Verdict>,
  pub readonly tally: Tally,
  pub readonly branches: List<Finding>,
}

pub fn Report.new(yard: Courtyard, chalk: Chalk) -> Report {
  spec beds = yard.ground.beds
  claim result.verdicts.size == beds.size
  claim every tile, bed in beds {
    result.verdicts[tile] == scoring.verdict(bed, chalk.has(tile))
  }

  // The four counts are given from the floor and the chalk, and not by way of the verdicts.
  spec tiles = range_list(0, beds.size)
  claim result.tally.found == tiles.count(it => chalk.has(it) and beds[it] != :bare)
  claim result.tally.missed == tiles.count(it => not chalk.has(it) and beds[it].is_raised())
  claim result.tally.falsely_marked == tiles.count(it => chalk.has(it) and beds[it] == :bare)
  claim result.tally.left_alone == tiles.count(it => not chalk.has(it) and not beds[it].is_raised())
  claim result.tally.score() == scoring.score(beds, chalk)

  claim result.branches.size == yard.branches.size
  claim every branch, it in result.branches { it == findings.finding(beds, chalk, branch) }

  verdicts = scoring.verdicts(yard.ground.beds, chalk)
  Report { tally: scoring.tally(verdicts), verdicts, branches: yard.findings(chalk) }
}

// The brief's rule, on the very figure that the player is shown.
pub proof fn chalking_everything_is_worse(yard: Courtyard, everything: Chalk, accurate: Chalk) {
  require every tile in 0..yard.ground.beds.size { everything.has(tile) }
  require every tile, bed in yard.ground.beds {
    if accurate.has(tile) { bed.has_root() } else { not bed.is_raised() }
  }

  claim Report(yard, everything).tally.score() < Report(yard, accurate).tally.score()

  scoring.chalking_everything_scores_under_50(yard.ground, everything)
  scoring.an_accurate_tracing_scores_100(yard.ground, accurate)
}

// Chalk that's mostly on bare floor earns no credit, whatever it happens to cover.
pub proof fn a_scribble_notices_nothing(yard: Courtyard, chalk: Chalk) {
  spec beds = yard.ground.beds
  spec tiles = range_list(0, beds.size)

  require tiles.count(it => chalk.has(it) and beds[it] == :bare)
    > tiles.count(it => chalk.has(it) and beds[it] != :bare)

  claim Report(yard, chalk).branches_found() == 0
  claim Report(yard, chalk).shallowest() is none
}

pub proof fn chalking_everything_finds_no_branch(yard: Courtyard, chalk: Chalk) {
  require every tile in 0..yard.ground.beds.size { chalk.has(tile) }
  claim Report(yard, chalk).branches_found() == 0

  beds = yard.ground.beds
  judged = scoring.verdicts(beds, chalk)
  prove judged.count_of(:found) == beds.count(bed => bed.has_root())
  prove judged.count_of(:missed) == 0 and judged.count_of(:left_alone) == 0
}

// Whoever chalks every raised tile is told that they found every branch, unless their stray marks
// outnumber the tiles that they found.
pub proof fn a_full_tracing_finds_every_branch(yard: Courtyard, chalk: Chalk) {
  require every tile, bed in yard.ground.beds { chalk.has(tile) or not bed.is_raised() }
  require Report(yard, chalk).tally.falsely_marked <= Report(yard, chalk).tally.found

  claim Report(yard, chalk).branches_found() == Report(yard, chalk).branches_showing()
}

// This is just the case of that rule in which there are no stray marks.
pub proof fn an_accurate_tracing_finds_every_branch(yard: Courtyard, chalk: Chalk) {
  require every tile, bed in yard.ground.beds {
    if chalk.has(tile) { bed.has_root() } else { not bed.is_raised() }
  }

  claim Report(yard, chalk).branches_found() == Report(yard, chalk).branches_showing()

  a_full_tracing_finds_every_branch(yard, chalk)
}

// Nobody is credited with a bulge that they didn't chalk, or shown a ring on a missed tile.
pub proof fn every_bulge_was_chalked(yard: Courtyard, chalk: Chalk) {
  spec judged = Report(yard, chalk)
  claim every branch, it in judged.branches {
    if it.outcome(judged.tally) == :found {
      it.peak is some(tile)
        and judged.verdicts[tile] == :found
        and chalk.has(tile)
        and yard.ground.beds[tile].is_raised()
        and yard.ground.beds[tile] == Bed.root(branch, it.bulge)
    }
  }
}

// No tile that can be missed belongs to a branch that's left out, or is called too deep.
pub proof fn every_raised_tile_has_a_branch(yard: Courtyard, chalk: Chalk) {
  claim every bed in yard.ground.beds {
    if bed is :root(branch, _) and bed.is_raised() {
      Report(yard, chalk).branches[branch].raised > 0
    }
  }
}

// The order in which tiles were chalked doesn't matter.
pub proof fn equal_chalk_gives_equal_reports(yard: Courtyard, chalk: Chalk, other: Chalk) {
  require every tile: Int { chalk.has(tile) == other.has(tile) }
  claim Report(yard, chalk) == Report(yard, other)

  beds = yard.ground.beds
  prove every branch in 0..yard.branches.size {
    findings.finding(beds, chalk, branch) == findings.finding(beds, other, branch)
  }
}

pub fn Report.branches_found(self) -> Size {
  spec covered = @branches.count(it => it.raised > 0 and 2 * it.chalked >= it.raised)
  claim result == if @tally.falsely_marked > @tally.found { 0 } else { covered }

  @branches.count(it => it.outcome(@tally) == :found)
}

pub fn Report.branches_showing(self) -> Size {
  claim result == @branches.count(it => it.raised > 0)

  @branches.count(it => it.outcome(@tally) != :too_deep)
}

pub fn Report.shallowest(self) -> Finding? {
  claim (result is none) == (@branches_found() == 0)
  claim if result is some(least) {
    @branches.has(least) and least.outcome(@tally) == :found and every other in @branches {
      other.outcome(@tally) != :found or (least.bulge, least.branch) <= (other.bulge, other.branch)
    }
  }

  findings.shallowest(@branches, @tally)
}

pub fn Report.remark(self) -> Str {
  if @tally.is_scribble() { "More chalk than root" } else { praise(@tally.score()) }
}

table praise(score: Int) -> Str {
  100     => "Not a tile out of place"
  85..=99 => "You read it like a map"
  70..=84 => "A keen eye"
  50..=69 => "A sound tracing"
  1..=49  => "The tree kept some secrets"
  else    => "The tree kept its secret"
}

pub fn in_millimeters(micrometers: Int) -> Text { "{(F64(micrometers) / 1000.0).to_fixed(2)} mm" }

expect in_millimeters(1046) == "1.05 mm"
