// Every year of a core, a row at a time.
import extra/data_table
import widgets/dialog
import ../rules/core { Core }
import ../story
import ../year_rows

pub view YearList(taken: Core, on.close) {
  live columns = [
    data_table.column("year", "Year", width: 72),
    data_table.column("wood", "Wood", sortable: false, width: 96),
    data_table.column("rain", "Rain", sortable: false, width: 84),
    data_table.column("events", "Events", sortable: false, width: 84),
  ]
  live years = data_table.table(year_rows.all(taken), row => row.year, @columns, is_paged: false)

  <dialog.Dialog aria-label="Year by year" on.close={on.close()}>
    <h2>{story.summary(taken)}</h2>
    <data_table.Table table={@years} label="Years" cards={false} style.max-height="60vh">
      view cell(row, field) {
        text = @years.cell_text(row, field)
        <span class.missing={text == "Missing"}>{text}</span>
      }
    </data_table.Table>
    <footer><button type="button" on.click={on.close()}>"Close"</button></footer>
  </dialog.Dialog>
}
