// Every year of a core, a row at a time. The rest of the table works while it's open.
import extra/data_table
import ../rules/core { Core }
import ../rules/tree
import ../story
import ../year_rows
import ./scrolling

pub view YearList(taken: Core, on.close) {
  live columns = [
    data_table.column("year", "Year"),
    data_table.column("wood", "Wood", sortable: false, cell_class: "wrap"),
    data_table.column("rain", "Rain", sortable: false),
    data_table.column("events", "Events", sortable: false, cell_class: "wrap"),
  ]

  // One page has all the years, so that each column can be as wide as its longest words.
  var query = data_table.Query { page_size: tree.lifespan }
  live rows = year_rows.all(taken)
  live years = data_table.table(@rows, row => row.year, @columns, @query, on.query: @query = value)

  <section id="years" class="panel" aria-label="The core’s years" on.keydown.escape={on.close()}>
    <header>
      <h2>{story.summary(taken)}</h2>
      <button on.click={on.close()}>"Close"</button>
    </header>
    <data_table.Table
      id="rows"
      tabindex="0"
      table={@years}
      label="Years"
      cards={false}
      on.mount={scrolling.reset()}
      on.pointerdown={scrolling.press(event)}
      on.pointermove={scrolling.slide(event)}
      on.pointerup={scrolling.lift(event)}
      on.pointercancel={scrolling.lift(event)}
    >
      view cell(row, field) {
        text = @years.cell_text(row, field)
        <span class.missing={text == "Missing"}>{text}</span>
      }
    </data_table.Table>
  </section>
}
