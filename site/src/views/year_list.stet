// Every year of a core, a row at a time.
import fields
import extra/data_table
import widgets/dialog
import ../labels
import ../rules/core { Core }
import ../rules/weather
import ../story

pub data Row { year: Text, wood: Text, rain: Text, events: Text }
pub Row is fields.Fields

fn rows(taken: Core) -> List<Row> {
  taken.years.map(year => Row {
    year: "{story.calendar_year(year.number)}",
    wood: if year.is_missing { "Missing" } else { story.millimeters(taken.width_of(year.number)) },
    rain: weather.spell(year.rain).label,
    events: taken.events
      .filter(event => event.year == year.number)
      .map(event => labels.topic_of(event.happening).words)
      .join(", "),
  })
}

pub view YearList(taken: Core, on.close) {
  live columns = [
    data_table.column("year", "Year", width: 72),
    data_table.column("wood", "Wood", sortable: false, width: 96),
    data_table.column("rain", "Rain", sortable: false, width: 84),
    data_table.column("events", "Events", sortable: false, width: 84),
  ]
  live years = data_table.table(rows(taken), row => row.year, @columns, is_paged: false)

  <dialog.Dialog aria-label="Year by year" on.close={on.close()}>
    <h2>{story.summary(taken)}</h2>
    <data_table.Table table={@years} label="Years" cards={false} style.max-height="60vh">
      view cell(row, field) {
        text = @years.cell_text(row, field)
        <span class.missing={text == "Missing"}>{text}</span>
      }
    </data_table.Table>
    <footer><button type="button" on.click={on.close()}>"Close"</button></footer>
  </dialog.Dialog>
}
