// Rules that span several of the notebook's operations. The page never calls these functions: each
// plays out a case, and claims that it ends well.
import ./chalking { Touches }
import ./courtyard { Courtyard, Plot }
import ./entries { Entry }
import ./notebook { Notebook }
import ./revising

// Once a floor shows a result, it shows the same one whatever is written next.
pub fn the_first_result_stands(take book: Notebook, yard: Courtyard, later: Entry) -> Bool {
  claim result

  shown = book.outcome_of(yard) else return true
  book.write(later)
  book.outcome_of(yard) == shown
}

// A floor that has no row gets none from chalking, lifting, opening or removing another.
pub fn a_removed_row_stays_gone(
  book: Notebook,
  gone: Plot,
  yard: Courtyard,
  touches: Touches,
) -> Bool {
  claim result

  if yard.plot == gone or lists(book, gone) { return true }
  var touched = book, lifted = book, revised = book, tidied = book
  _ = touched.touch(yard, touches)
  lifted.lift(yard)
  revising.revise(edit revised, yard)
  _ = tidied.remove(yard.plot)
  not (lists(touched, gone) or lists(lifted, gone) or lists(revised, gone) or lists(tidied, gone))
}

fn lists(book: Notebook, plot: Plot) -> Bool {
  claim result == (book.entry(plot) is some(found) and found.has_row())

  book.rows().any(it => it.plot == plot)
}
