// All that the player learns by lifting the tiles.
import ./courtyard { Courtyard }
import ./findings { Finding }
import ./scoring { Chalk, Tally, Verdict }

pub data Report { verdicts: List<Verdict>, tally: Tally, branches: List<Finding> }

pub fn Report.new(yard: Courtyard, chalk: Chalk) -> Report {
  claim result.tally.score() == scoring.score(yard.ground.beds, chalk)

  verdicts = scoring.verdicts(yard.ground.beds, chalk)
  Report { tally: scoring.tally(verdicts), verdicts, branches: yard.findings(chalk) }
}

pub fn Report.branches_found(self) -> Size { @branches.count(it => it.outcome() == :found) }
pub fn Report.branches_showing(self) -> Size { @branches.count(it => it.outcome() != :too_deep) }
pub fn Report.shallowest(self) -> Finding? { findings.shallowest(@branches) }

pub fn Report.remark(self) -> Str {
  if @tally.falsely_marked > @tally.found { "More chalk than root" } else { praise(@tally.score()) }
}

table praise(score: Int) -> Str {
  100     => "Not a tile out of place"
  85..=99 => "You read it like a map"
  70..=84 => "A keen eye"
  50..=69 => "A sound tracing"
  1..=49  => "The tree kept some secrets"
  else    => "The tree kept its secret"
}

pub fn in_millimeters(micrometers: Int) -> Text { "{(F64(micrometers) / 1000.0).to_fixed(2)} mm" }

expect in_millimeters(1046) == "1.05 mm"
