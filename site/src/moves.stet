// The steps that take the game from one stage to the next.
import widgets/dialog
import ./courtyard { Plot }
import ./game
import ./hand
import ./lamp
import ./saving
import ./zooming

pub action lift_tiles() {
  skip if running

  if game.chalk.is_empty() {
    detail = "You haven't chalked anything yet, and this gives the roots away."
    if not await dialog.confirm(
      "Lift the tiles now?",
      detail: detail,
      accept: "Lift them",
      decline: "Keep looking",
    ) {
      return
    }
  }

  hand.choose(:lamp)
  game.lift()
}

// This is a task since it may be another tab that lifts the tiles.
task stand_up_when_lifted {
  run while game.is_lifted

  hand.let_go()
  zooming.reset()
}

// A floor always opens at 1×. If it's the one that's shown, it keeps its tool, its lamp and its
// Undo.
pub fn open(plot: Plot) {
  if plot != game.yard.plot {
    hand.choose(:lamp)
    game.start(plot)
    lamp.reset()
  }

  zooming.reset()
}

// Choosing the tree that's already chosen, or skipping with nowhere to go, changes nothing.
pub fn go_to(plot: Plot) {
  if plot != game.yard.plot { open(plot) }
}

pub fn go_on() { go_to(saving.book.next_after(game.yard.plot)) }
