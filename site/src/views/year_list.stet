// Every year of a core, a row at a time.
import extra/data_table
import widgets/dialog
import ../rules/core { Core }
import ../rules/tree
import ../story
import ../year_rows

pub view YearList(taken: Core, on.close) {
  live columns = [
    data_table.column("year", "Year"),
    data_table.column("wood", "Wood", sortable: false, cell_class: "wrap"),
    data_table.column("rain", "Rain", sortable: false),
    data_table.column("events", "Events", sortable: false, cell_class: "wrap"),
  ]

  // One page has all the years, so that each column can be as wide as its longest words.
  var query = data_table.Query { page_size: tree.lifespan }
  live rows = year_rows.all(taken)
  live years = data_table.table(@rows, row => row.year, @columns, @query, on.query: @query = value)

  <dialog.Dialog aria-label="Year by year" on.close={on.close()}>
    <h2>{story.summary(taken)}</h2>
    <data_table.Table table={@years} label="Years" cards={false} style.max-height="60vh">
      view cell(row, field) {
        text = @years.cell_text(row, field)
        <span class.missing={text == "Missing"}>{text}</span>
      }
    </data_table.Table>
    <footer><button type="button" on.click={on.close()}>"Close"</button></footer>
  </dialog.Dialog>
}
