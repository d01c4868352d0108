// The courtyard that's being played, and the player's progress in it.
import ./courtyard { Courtyard, Plot }

pub var yard = Courtyard(Plot {})
