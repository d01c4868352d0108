// The three things that the player can hold.
import ./game

pub table Tool | label: Str {
  lamp         | "Lamp"
  chalk        | "Chalk"
  sponge       | "Sponge"
}

var picked = Tool.lamp

// Only the lamp is left once the tiles are up, even if it was another tab that lifted them.
pub live in_hand = if game.is_lifted { Tool.lamp } else { @picked }

// `hand.choose` is the way in, since it first ends whatever the last tool was doing.
pub fn pick(chosen: Tool) { @picked = chosen }
