// The steps that take the game from one stage to the next, and the questions that guard them.
import widgets/dialog
import ./game
import ./hand

pub action lift_tiles() {
  skip if running

  if game.chalk.is_empty() {
    detail = "You haven't chalked anything yet, and this gives the roots away."
    if not await dialog.confirm(
      "Lift the tiles now?",
      detail: detail,
      accept: "Lift them",
      decline: "Keep looking",
    ) {
      return
    }
  }

  hand.choose(:lamp)
  game.lift()
}
