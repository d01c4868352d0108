// The steps that take the game from one stage to the next.
import widgets/dialog
import ./courtyard { Plot }
import ./game
import ./hand
import ./lamp
import ./saving

pub action lift_tiles() {
  skip if running

  if game.chalk.is_empty() {
    detail = "You haven't chalked anything yet, and this gives the roots away."
    if not await dialog.confirm(
      "Lift the tiles now?",
      detail: detail,
      accept: "Lift them",
      decline: "Keep looking",
    ) {
      return
    }
  }

  hand.choose(:lamp)
  game.lift()
}

pub fn go_to(plot: Plot) {
  if plot == game.yard.plot { return }
  hand.choose(:lamp)
  game.start(plot)
  lamp.reset()
}

pub fn go_on() { go_to(saving.book.next_after(game.yard.plot)) }
