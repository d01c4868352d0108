// Challenges a friend to the same floor.
import widgets/toasts
import ./address
import ./courtyard { Plot }
import ./report { Report }

pub action copy_challenge(plot: Plot, judged: Report) {
  skip if running

  link = address.link_to(plot)
  boast = "I found {judged.branches_found()} of {judged.branches_showing()} branches beneath "
    + "{plot.scene().title}, and scored {judged.tally.score()}. Can you do better? {link}"
  if await Clipboard.write(boast) {
    toasts.show("Copied your score, and a link to this floor.", kind: :success)
  } else {
    toasts.show("This browser wouldn't copy it. The link is {link}", kind: :warning, duration: 0s)
  }
}
