import ./rules/plane { Point }
import ./rules/specimens { Deed, treated }
import ./rules/tree { Event, Happening, Tree }

// The calendar years that the labels with these words name, as a visitor would read them.
fn years_labeled(taken: Core, words: Str) -> List<Int> {
  var years = List<Int>()
  for placed in labels.arranged(labels.all(taken), 0.008) {
    text = placed.label.text()
    span = text.strip_prefix("{words} ") else continue
    ends = span.split_text("–").map(end => end.to_int() else panic("it isn't a year"))
    for year in ends[0]..=ends[ends.size - 1] { years.push(year) }
  }

  years
}

// The proofs don't cover how a year or a width is spelled, so this reads the words back.
test "the rows, the labels and the summary all say what the core holds" (
  seed: u16,
  deeds: [Deed; 5],
  reach: u8,
) {
  set_time_limit(5m)
  grown = treated(seed, deeds)
  taken = Core(grown, plane.heading(F64(deeds[0].side) * 0.4 + 0.1) * (260.0 - F64(reach)))
  rows = all(taken)
  var missing = List<Int>()
  for year, row in rows {
    expect row.calendar_year == "{1727 + year}"
    var width = 0.0
    for piece in taken.pieces.filter(one => one.year == year) { width += piece.to - piece.from }
    if width == 0.0 {
      missing.push(1727 + year)
      expect row.wood == "Missing"
    } else {
      length = if width < 0.1 { "under 0.1 mm" } else { "{width.to_fixed(1)} mm" }
      expect row.wood == if taken.years[year].is_cut { "{length} (cut)" } else { length }
    }
  }

  expect years_labeled(taken, "Missing") == missing
  for (happening, words) in [
    (Happening.fire, "Fire"),
    (:post, "Fence post"),
    (:pulled, "Post pulled"),
    (:lean, "Lean"),
    (:healed, "Healed"),
  ] {
    years = grown.events
      .filter(event => event.happening == happening and event.year < rows.size)
      .map(event => 1727 + event.year)
    expect years_labeled(taken, words) == years
    expect rows
        .filter(row => row.events.contains(words))
        .filter_map(row => row.calendar_year.to_int())
      == years
  }

  span = if rows.size == 1 { "1727" } else { "1727–{1726 + rows.size}" }
  summary = story.summary(taken)
  expect summary.starts_with("{span} · {rows.size - missing.size} ring")
  expect summary.ends_with(" · {missing.size} missing") == not missing.is_empty()
}

// Stops a core at each of these places, and reads it beside the whole one from the same line.
// Returns the most years that any of them had cut.
fn check_against_whole(grown: Tree, heading: Point, stops: [F64]) -> Int {
  whole = Core(grown, heading * 5000.0)
  whole_rows = all(whole)
  var most = 0
  for taken in stops.map(stop => Core(grown, heading * stop)) + [whole] {
    rows = all(taken)
    for year, row in rows {
      if row.wood == "Missing" { continue }
      expect story.finding(taken, year) == "{row.calendar_year}: {row.wood}"
      if whole.width_of(year) - taken.width_of(year) > 1e-6 {
        expect row.wood == "{story.millimeters(taken.width_of(year))} (cut)"
      } else {
        expect row.wood == whole_rows[year].wood and row.wood.ends_with(" mm")
      }
    }

    most = max(most, rows.count(row => row.wood.ends_with("(cut)")))
  }

  most
}

// Just inside each piece of wood on a line, and just short of its end.
fn awkward_stops(grown: Tree, heading: Point) -> List<F64> {
  Core(grown, heading * 5000.0).pieces.flat_map(piece => [piece.from + 0.00005, piece.to - 0.00005])
}

test "a width is the one that a whole core gives on that line, or else it's marked as cut" (
  seed: u16,
  deeds: [Deed; 4],
  side: u8,
) {
  set_time_limit(5m)
  (grown, heading) =
    (treated(seed, deeds), plane.heading(F64(deeds[0].side) * 0.4 + F64(side) / 500.0))
  expect check_against_whole(grown, heading, awkward_stops(grown, heading)) >= 1
}

test "under a lip, several years are cut at once" {
  (grown, heading) = (specimens.eventful(50), plane.heading(0.2))
  expect check_against_whole(grown, heading, awkward_stops(grown, heading)) > 3
}
