// The courtyard that's being played, and the player's progress in it.
import extra/undo { History }
import ./courtyard { Courtyard, Plot }
import ./notebook { Entry }
import ./plane { Point }
import ./saving
import ./scoring { Chalk }

// The two ways to look at a floor that has been judged.
pub table Aspect | label: Str {
  roots          | "The roots"
  tracing        | "Your tracing"
}

pub var yard = Courtyard(saving.opening_plot())
pub var chalk = saving.book.chalk_on(@yard)

// This is none until the tiles are lifted. It's read from the notebook, which every tab shares, so
// that none of them can show a second result for the same floor.
pub live outcome = saving.book.outcome_of(@yard)
pub var aspect = Aspect.roots

pub live is_lifted = @outcome is not none
pub live shows_roots = @is_lifted and @aspect == :roots

var history = History<Chalk>.new()

// While a stroke is being made, this is the chalk from before it.
var before_stroke: Chalk? = none

pub live can_undo = @history.can_undo()
pub live can_redo = @history.can_redo()

// Chalks or wipes the tiles along a line. Until `end_stroke`, it's all one step to undo.
pub fn stroke(from: Point, to: Point, is_wiping: Bool) {
  if @before_stroke is none { @before_stroke = @chalk }
  for tile in @yard.tiles_along(from, to) {
    if is_wiping { @chalk.swap_remove(tile) } else { @chalk.add(tile) }
  }
}

pub fn end_stroke() {
  before = @before_stroke.take() else return
  if before == @chalk { return }
  @history.record(before)
  save()
}

pub fn wash() {
  end_stroke()
  @history.change(edit @chalk, it => it.clear())
  save()
}

pub fn undo_stroke() {
  end_stroke()
  if @history.undo(edit @chalk) { save() }
}

pub fn redo_stroke() {
  end_stroke()
  if @history.redo(edit @chalk) { save() }
}

pub fn start(plot: Plot) {
  @yard = Courtyard(plot)
  @chalk = saving.book.chalk_on(@yard)
  @aspect = :roots
  @history.clear()
  @before_stroke = none
  saving.note_visit(plot)
}

pub fn lift() { saving.save(Entry.lifted(@yard, @chalk)) }

pub fn look_at(chosen: Aspect) { @aspect = chosen }

fn save() {
  saving.save(Entry { plot: @yard.plot, chalked: @chalk.keys() })
}
