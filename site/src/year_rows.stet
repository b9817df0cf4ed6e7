// What "Year by year" says of a core.
import fields
import ./labels
import ./rules/core { Core }
import ./rules/weather
import ./story

pub data Row { year: Size, calendar_year: Text, wood: Text, rain: Text, events: Text }
pub Row is fields.Fields

pub fn all(taken: Core) -> List<Row> {
  claim result.size == taken.years.size
  claim every i, row in result {
    row.year == i and row.calendar_year == "{story.calendar_year(i)}"
  }

  claim every i, row in result {
    (row.wood == "Missing") == not taken.pieces.any(piece => piece.year == i)
  }

  claim every i, row in result { row.rain == weather.spell(taken.years[i].rain).label }

  taken.years.map(year => Row {
    year: year.number,
    calendar_year: "{story.calendar_year(year.number)}",
    wood: if year.is_missing { "Missing" } else { story.ring_width(taken, year) },
    rain: weather.spell(year.rain).label,
    events: taken.events
      .filter(event => event.year == year.number)
      .map(event => labels.topic_of(event.happening).words)
      .join(", "),
  })
}
