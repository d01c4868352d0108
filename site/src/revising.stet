// A floor that was lifted under earlier rules can have other branches and another bulge today. This
// brings its row up to date.
import ./courtyard { Courtyard }
import ./entries { Summary, summarize }
import ./notebook { Notebook }
import ./report { Report }

fn summary_today(book: Notebook, yard: Courtyard) -> Summary? {
  saved = try book.entry(yard.plot)?.summary
  Summary { ..summarize(try book.outcome_of(yard)), score: saved.score }
}

pub fn is_out_of_date(book: Notebook, yard: Courtyard) -> Bool {
  claim result
    == (book.outcome_of(yard) is some(shown)
      and book.entry(yard.plot)?.summary is some(row)
      and not agrees_with(row, shown))

  book.entry(yard.plot)?.summary != summary_today(book, yard)
}

spec fn agrees_with(row: Summary, shown: Report) -> Bool {
  row.branches_found == shown.branches_found()
    and row.branches_showing == shown.branches_showing()
    and row.shallowest == shown.shallowest()?.bulge
}

// Brings a lifted floor's figures into line with the result that the page shows for it.
pub fn revise(edit book: Notebook, yard: Courtyard) {
  claim not is_out_of_date(book, yard)
  claim book.outcome_of(yard) == old book.outcome_of(yard)
  claim book.latest == old book.latest and book.entries.size == old book.entries.size
  claim every i, earlier in old book.entries {
    book.entries[i] == earlier or (earlier.plot == yard.plot and earlier.is_lifted())
  }

  if summary_today(book, yard) is some(summary) { book.amend(yard.plot, summary) }
}
