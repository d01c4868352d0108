// The notebook as a table, from which any floor can be opened again.
import fields
import extra/data_table
import widgets/dialog
import ./courtyard { Plot }
import ./entries { Entry }
import ./game
import ./moves
import ./report { in_millimeters }
import ./saving

pub data Row { plot: Plot, floor: Text, score: Int?, branches: Text, shallowest: Int? }
pub Row is fields.Fields

fn row_for(entry: Entry) -> Row {
  Row {
    plot: entry.plot,
    floor: "{entry.plot.tree.label} {entry.plot.number}",
    score: entry.summary?.score,
    branches: entry.summary.map(it => "{it.branches_found} of {it.branches_showing}") else "",
    shallowest: entry.summary?.shallowest,
  }
}

live rows = saving.book.rows().map(row_for).reversed()

fn remove_button_id(plot: Plot) -> HtmlName { "remove-{plot.tree.name}-{plot.number}" }

table cost_of_removing(is_lifted: Bool) -> Str {
  false => "Its chalk will be washed off."
  true  => "Its row can't be brought back. Its result still stands, so the floor can't be played again."
}

pub view Journal(on.close) {
  live columns = [
    data_table.column("floor", "Floor"),
    data_table.column("score", "Score"),
    data_table.column("branches", "Branches", sortable: false, numeric: true),
    data_table.column("shallowest", "Shallowest"),
    data_table.actions_column("Actions", width: 96),
  ]
  live table = data_table.table(@rows, row => row.floor, @columns, is_paged: false)

  fn open(plot: Plot) {
    moves.open(plot)
    on.close()
  }

  // Where a row is in the order that the table is sorted in.
  fn place_of(row: Row) -> Size? { @table.matching_rows().find_where(it => it.plot == row.plot) }

  action ask_to_remove(row: Row) {
    skip if running

    asked_at = place_of(row) else return
    if not await dialog.confirm(
      "Remove {row.floor} from the notebook?",
      detail: cost_of_removing(row.score is not none),
      accept: "Remove it",
      decline: "Keep it",
      is_destructive: true,
    ) {
      return
    }

    // Another tab may have changed the rows, or removed this one, while the question was open.
    place = place_of(row) else asked_at
    game.remove_row(row.plot)
    left = @table.matching_rows()
    neighbor = left.get(place) else left.last()
    Window.focus(neighbor.map(it => remove_button_id(it.plot)) else "close-notebook")
  }

  <dialog.Dialog class="notebook" aria-label="Notebook" on.close={on.close()}>
    <div class="stack">
      <h2>"Notebook"</h2>
      <data_table.Table
        table={@table}
        label="Floors"
        empty="Each floor that you chalk is noted here."
        style.max-height="60vh"
      >
        view cell(row, field) {
          match field {
            "floor" => <button class="link" on.click={open(row.plot)}>{row.floor}</button>
            "score" => if row.score is some(score) { "{score}" } else { "Not lifted" }
            "shallowest" => if row.shallowest is some(bulge) { {in_millimeters(bulge)} }
            "actions" => {
              <button
                id={remove_button_id(row.plot)}
                class="ghost small"
                aria-label="Remove {row.floor}"
                on.click={ask_to_remove(row)}
              >
                "Remove"
              </button>
            }
            else => "{row.branches}"
          }
        }
      </data_table.Table>
      <button id="close-notebook" on.click={on.close()}>"Close"</button>
    </div>
  </dialog.Dialog>
}
