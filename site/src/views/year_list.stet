// Every year of a core, a row at a time. The rest of the table works while it's open.
import extra/data_table
import ../rules/core { Core }
import ../rules/tree
import ../session
import ../story
import ../year_rows
import ./scrolling

pub view YearList(taken: Core, on.close) {
  live columns = [
    data_table.column("calendar_year", "Year"),
    data_table.column("wood", "Wood", sortable: false, cell_class: "wrap"),
    data_table.column("rain", "Rain", sortable: false),
    data_table.column("events", "Events", sortable: false, cell_class: "wrap"),
  ]

  // One page has all the years, so that each column can be as wide as its longest words.
  var query = data_table.Query { page_size: tree.lifespan }
  live rows = year_rows.all(taken)
  live years =
    data_table.table(@rows, row => row.calendar_year, @columns, @query, on.query: @query = value)

  // The year of the row that was last pressed, until that press ends.
  var pressed: Size? = none

  // The choices that were made before the list opened, or that it has made or followed since.
  var choices_seen = session.choice_count

  task follow_choices {
    restart on session.choice_count

    if @choices_seen == session.choice_count { return }
    @choices_seen = session.choice_count
    if session.year_on_show < @rows.size { scrolling.reveal_row("row-{session.year_on_show}") }
  }

  fn lift(event: PointerEvent) {
    was_tap = scrolling.lift(event)
    if @pressed.take() is some(year) and was_tap {
      session.choose_year(year)
      @choices_seen = session.choice_count
    }
  }

  fn cancel(event: PointerEvent) {
    @pressed = none
    scrolling.lift(event)
  }

  <section id="years" class="panel" aria-label="The core’s years" on.keydown.escape={on.close()}>
    <header>
      <h2>{story.summary(taken)}</h2>
      <button on.click={on.close()}>"Close"</button>
    </header>
    <data_table.Table
      id="rows"
      tabindex="0"
      table={@years}
      label="Years"
      cards={false}
      on.mount={scrolling.reset()}
      on.pointerdown={scrolling.press(event)}
      on.pointermove={scrolling.slide(event)}
      on.pointerup={lift(event)}
      on.pointercancel={cancel(event)}
    >
      view row(index, row) {
        <data_table.TableRow
          table={@years}
          id="row-{row.record.year}"
          index={index}
          row={row}
          aria-current={row.record.year == session.year_on_show}
          on.pointerdown={@pressed = row.record.year}
        >
          view cell(record, field) {
            text = @years.cell_text(record, field)
            <span class.missing={text == "Missing"}>{text}</span>
          }
        </data_table.TableRow>
      }
    </data_table.Table>
  </section>
}
