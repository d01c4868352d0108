// How a tracing is judged. A tile is known by its position in the floor's list of beds.
import ./ground { Bed, Ground }

// The tiles that have chalk on them.
pub type Chalk = Set<Int>

pub type Verdict = found | missed | falsely_marked | left_alone

// A root that's too deep to show is found if the player works out where it runs, and is rightly
// left alone if they don't.
pub fn verdict(bed: Bed, is_chalked: Bool) -> Verdict {
  claim (result == :found) == (is_chalked and bed.has_root())
  claim (result == :missed) == (not is_chalked and bed.is_raised())
  claim (result == :falsely_marked) == (is_chalked and bed == :bare)
  claim (result == :left_alone) == (not is_chalked and not bed.is_raised())

  if is_chalked {
    if bed.has_root() { :found } else { :falsely_marked }
  } else {
    if bed.is_raised() { :missed } else { :left_alone }
  }
}

pub fn verdicts(beds: [Bed], chalk: Chalk) -> List<Verdict> {
  claim result.size == beds.size
  claim every tile in 0..beds.size { result[tile] == verdict(beds[tile], chalk.has(tile)) }

  List.filled_by(beds.size, tile => verdict(beds[tile], chalk.has(tile)))
}

pub data Tally { found: Size, missed: Size, falsely_marked: Size, left_alone: Size }

pub fn tally(judged: [Verdict]) -> Tally {
  // Every tile is counted, and none is counted twice.
  claim result.found + result.missed + result.falsely_marked + result.left_alone == judged.size
  claim result.found == judged.count_of(:found)
  claim result.missed == judged.count_of(:missed)
  claim result.falsely_marked == judged.count_of(:falsely_marked)
  claim result.left_alone == judged.count_of(:left_alone)

  Tally {
    found: judged.count(it => it == :found),
    missed: judged.count(it => it == :missed),
    falsely_marked: judged.count(it => it == :falsely_marked),
    left_alone: judged.count(it => it == :left_alone),
  }
}

// A scribble has more chalk on bare floor than over roots, however deep those are.
pub fn Tally.is_scribble(self) -> Bool { @falsely_marked > @found }

pub type Score = Int where 0 <= it <= 100

// The found tiles as a share of those that were found, missed or falsely marked, rounded down.
pub fn Tally.score(self) -> Score {
  spec judged = @found + @missed + @falsely_marked
  claim if judged > 0 { result * judged <= 100 * @found < (result + 1) * judged }
  claim if judged == 0 { result == 0 }
  claim (result == 100) == (@found > 0 and @missed == 0 and @falsely_marked == 0)
  claim (result >= 50) == (@found > 0 and @found >= @missed + @falsely_marked)

  if @found == 0 { return 0 }
  100 * @found / (@found + @missed + @falsely_marked)
}

pub fn score(beds: [Bed], chalk: Chalk) -> Score { tally(verdicts(beds, chalk)).score() }

// An accurate tracing has chalk on every raised tile, and on no bare one.
pub proof fn an_accurate_tracing_scores_100(ground: Ground, chalk: Chalk) {
  require every tile, bed in ground.beds {
    if chalk.has(tile) { bed.has_root() } else { not bed.is_raised() }
  }

  claim score(ground.beds, chalk) == 100
}

pub proof fn chalking_everything_scores_under_50(ground: Ground, chalk: Chalk) {
  require every tile in 0..ground.beds.size { chalk.has(tile) }
  claim score(ground.beds, chalk) < 50
}

// Whatever was chalked, the score is at least what it would be without the roots that don't show.
pub proof fn hidden_roots_never_cost_anything(beds: [Bed], without_hidden: [Bed], chalk: Chalk) {
  require without_hidden.size == beds.size
  require every tile, bed in beds {
    without_hidden[tile] == if bed.is_raised() { bed } else { Bed.bare }
  }

  claim score(beds, chalk) >= score(without_hidden, chalk)

  better = tally(verdicts(beds, chalk))
  worse = tally(verdicts(without_hidden, chalk))
  a_better_tally_scores_no_less(better, worse)
}

// Nobody loses by chalking more of the roots, or by wiping chalk off the bare floor.
pub proof fn a_truer_tracing_scores_no_less(beds: [Bed], truer: Chalk, chalk: Chalk) {
  require every tile, bed in beds {
    truer.has(tile) == chalk.has(tile) or truer.has(tile) == bed.has_root()
  }

  claim score(beds, truer) >= score(beds, chalk)

  a_better_tally_scores_no_less(tally(verdicts(beds, truer)), tally(verdicts(beds, chalk)))
}

proof fn a_better_tally_scores_no_less(better: Tally, worse: Tally) {
  require better.found >= worse.found
  require better.missed <= worse.missed
  require better.falsely_marked <= worse.falsely_marked
  claim better.score() >= worse.score()
}
