// The steps that take the game from one stage to the next, and the questions that guard them.
import widgets/dialog
import ./courtyard { Plot }
import ./game
import ./hand
import ./lamp

pub action lift_tiles() {
  skip if running

  if game.chalk.is_empty() {
    detail = "You haven't chalked anything yet, and this gives the roots away."
    if not await dialog.confirm(
      "Lift the tiles now?",
      detail: detail,
      accept: "Lift them",
      decline: "Keep looking",
    ) {
      return
    }
  }

  hand.choose(:lamp)
  game.lift()
}

pub action go_to(plot: Plot) {
  skip if running

  if plot == game.yard.plot { return }
  if not game.is_lifted and not game.chalk.is_empty() {
    detail = "Your chalk will be washed off without being judged."
    if not await dialog.confirm(
      "Leave this floor?",
      detail: detail,
      accept: "Leave",
      decline: "Stay",
    ) {
      return
    }
  }

  hand.choose(:lamp)
  game.start(plot)
  lamp.reset()
}
