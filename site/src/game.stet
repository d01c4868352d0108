// The courtyard that's being played, and the player's progress in it.
import extra/undo { History }
import ./address
import ./chalking { Touches }
import ./courtyard { Courtyard, Plot }
import ./plane { Point }
import ./revising
import ./saving
import ./strokes { tiles_along }
import ./zooming

// The two ways to look at a floor that has been judged.
pub table Aspect | label: Str {
  roots          | "The roots"
  tracing        | "Your tracing"
}

pub var yard = Courtyard(address.named_plot() else saving.book.latest)

// The notebook has all the chalk, whichever tab drew it, apart from the stroke that's under way.
var under_way: Touches = Map()
live saved_chalk = saving.book.chalk_on(@yard)
pub live chalk = chalking.applied(@under_way, @saved_chalk)

// This is none until the tiles are lifted. It's read from the notebook, which every tab shares, so
// that none of them can show a second result for the same floor.
pub live outcome = saving.book.outcome_of(@yard)
pub var aspect = Aspect.roots

pub live is_lifted = @outcome is not none
pub live shows_roots = @is_lifted and @aspect == :roots

// A step has just the tiles that it changed, so undoing it leaves another tab's chalk alone.
var last_step: Touches = Map()
var history = History<Touches>.new()

pub live can_undo = @history.can_undo()
pub live can_redo = @history.can_redo()

// A reload, or a copy of the address, gives the floor that's shown.
task name_the_floor {
  restart on @yard.plot

  address.show(@yard.plot)
}

// Only the floor that's shown is judged again, since making every floor of a long notebook is slow.
// This covers a page that has just opened, and another tab's save. `start` sees to its own floor.
task revise_the_notebook {
  run while revising.is_out_of_date(saving.book, @yard)

  saving.revise(@yard)
}

// Chalks or wipes the tiles along a line. Until `end_stroke`, it's all one step to undo.
pub fn stroke(from: Point, to: Point, is_wiping: Bool) {
  for tile in tiles_along(@yard, from, to, seen: zooming.seen) { @under_way[tile] = not is_wiping }
}

pub fn end_stroke() {
  if @under_way.is_empty() { return }
  step = saving.touch(@yard, @under_way)
  @under_way.clear()
  record(step)
}

fn record(step: Touches) {
  if not step.is_empty() { @history.record(replace(edit @last_step, step)) }
}

// Takes back the stroke that's under way, as if it had never been.
pub fn drop_stroke() { @under_way.clear() }

pub fn wash() {
  end_stroke()
  @under_way = chalking.wiping(@chalk.keys())
  end_stroke()
}

// If this washes off the floor that's shown, it's a step to undo.
pub fn remove_row(plot: Plot) {
  end_stroke()
  washed = saving.remove(plot)
  if plot == @yard.plot { record(chalking.wiping(washed)) }
}

pub fn undo_stroke() {
  end_stroke()
  undoing = chalking.reversed(@last_step)
  if @history.undo(edit @last_step) { _ = saving.touch(@yard, undoing) }
}

pub fn redo_stroke() {
  end_stroke()
  if @history.redo(edit @last_step) { _ = saving.touch(@yard, @last_step) }
}

pub fn start(plot: Plot) {
  end_stroke()
  @yard = Courtyard(plot)
  @aspect = :roots
  @history.clear()
  saving.note_visit(@yard)
}

pub fn lift() {
  end_stroke()
  saving.lift(@yard)
}

pub fn look_at(chosen: Aspect) { @aspect = chosen }
