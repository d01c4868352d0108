// A change to the chalk on a floor. The page saves these, and never a whole floor's chalk, so that
// a tab can't erase what it hasn't seen.
import ./scoring { Chalk }

// The tiles that are touched, each with whether it's left chalked.
pub type Touches = Map<Int, Bool>

pub fn applied(touches: Touches, chalk: Chalk) -> Chalk {
  claim every tile: Int { result.has(tile) == (touches.get(tile) else chalk.has(tile)) }

  drawn = touches.keys().filter(tile => touches.get(tile) == true)
  kept = chalk.keys().filter(tile => not touches.has(tile))
  Set.of(kept + drawn)
}

// The touches that would make a difference to this chalk.
pub fn effective(touches: Touches, chalk: Chalk) -> Touches {
  touches.filter((tile, is_chalked) => is_chalked != chalk.has(tile))
}

// The touches that turn one chalk into another.
pub fn between(before: Chalk, after: Chalk) -> Touches {
  claim every tile: Int {
    result.get(tile) == (if before.has(tile) == after.has(tile) { none } else { after.has(tile) })
  }

  changed = (before.keys() + after.keys()).filter(tile => before.has(tile) != after.has(tile))
  Map.of(changed, tile => (tile, after.has(tile)))
}

pub fn wiping(tiles: [Int]) -> Touches { Map.of(tiles, tile => (tile, false)) }

pub fn reversed(touches: Touches) -> Touches {
  Map.of(touches.keys(), tile => (tile, touches.get(tile) == false))
}

// Undo takes back all that a step did, and nothing that was there before it.
pub fn undoing_restores_the_chalk(touches: Touches, chalk: Chalk) -> Chalk {
  claim result == chalk

  applied(reversed(effective(touches, chalk)), applied(touches, chalk))
}
