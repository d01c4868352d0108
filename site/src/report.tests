import random
import ./courtyard { Plot }
import ./roots { Tree }
import ./trench

// What README.md says that a tracing earns, worked out without the page's rules. Each bulge is a
// rise, a branch and a tile, so that the least is the one to ring.
data Credit { outcomes: List<Text> = [], bulges: List<(Int, Int, Int)> = [] }

fn model(yard: Courtyard, chalk: Chalk) -> Credit {
  beds = yard.ground.beds
  stray = chalk.keys().count(tile => beds[tile] == :bare)
  var credit = Credit {}
  for branch in 0..yard.branches.size {
    var raised = List<(Int, Int)>()
    for tile, bed in beds {
      if bed is :root(owner, push) and owner == branch and push >= 300 { raised.push((push, tile)) }
    }

    chalked = raised.filter(((_, tile)) => chalk.has(tile))
    if raised.is_empty() {
      credit.outcomes.push("too_deep")
    } else if chalked.size < raised.size - chalked.size {
      credit.outcomes.push("missed")
    } else if stray > chalk.size - stray {
      credit.outcomes.push("smudged")
    } else {
      (rise, tile) = chalked.sorted_by(((push, at)) => (-push, at))[0]
      credit.outcomes.push("found")
      credit.bulges.push((rise, branch, tile))
    }
  }

  credit
}

// Some share of the roots, with no stray marks, or else just about enough to make a scribble.
fn patchy_tracing(yard: Courtyard, edit rng: random.Rng) -> Chalk {
  share = 0.3 + 0.7 * rng.float()
  var chalked = List<Int>(), bare = List<Int>()
  for tile, bed in yard.ground.beds {
    if bed == :bare { bare.push(tile) } else if rng.chance(share) { chalked.push(tile) }
  }

  stray = if rng.chance(0.5) { 0 } else { chalked.size + rng.between(-1, 1) }
  Set.of(chalked + bare[..stray])
}

test "a patchy tracing earns the branches, the bulges and the ring that a plain model gives it" {
  set_time_limit(120s)
  yard = Courtyard(Plot { tree: each(Tree.fig, Tree.olive, Tree.cypress), number: each(1, 2, 11) })
  var rng = random.new(yard.plot.number)
  for _ in 0..60 {
    chalk = patchy_tracing(yard, edit rng)
    (judged, expected) = (Report(yard, chalk), model(yard, chalk))
    expect judged.branches.map(it => "{it.outcome(judged.tally).name}") == expected.outcomes
    expect judged.branches_found() == expected.bulges.size
    for (rise, branch, _) in expected.bulges { expect judged.branches[branch].bulge == rise }

    shown = judged.shallowest().map(it => (Int(it.bulge), trench.ring_place(yard, it)))
    expect shown
      == expected.bulges.min().map(((rise, _, tile)) => (rise, some(yard.slabs[tile].tile.center)))
  }
}
