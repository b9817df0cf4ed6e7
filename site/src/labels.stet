// The labels on a core, and where each goes so that none covers another.
import ./rules/core { Core, Year }
import ./rules/tree { Event, Happening }
import ./rules/weather
import ./story

// What happened to the tree is written above the core, and what's missing is written below it.
// When there isn't room for every label, the earlier rows here keep theirs.
pub table Topic | words: Str   | is_below: Bool {
  fire          | "Fire"       | false
  post          | "Fence post" | false
  lean          | "Lean"       | false
  drought       | "Drought"    | false
  healed        | "Healed"     | false
  downpour      | "Downpour"   | false
  missing       | "Missing"    | true
}

pub table topic_of(happening: Happening) -> Topic {
  :fire   => :fire
  :post   => :post
  :lean   => :lean
  :healed => :healed
}

// A label is for the years from `first` to `last`, and its stretch of the core is given in shares
// of the core's length.
pub data Label { topic: Topic, first: Int, last: Int, from: F64, to: F64 }

pub fn Label.text(self) -> Text { "{@topic.words} {story.year_span(@first, @last)}" }

pub fn all(taken: Core) -> List<Label> {
  // The "Missing" labels cover just the listed years that the core has no wood of.
  claim every year in taken.years {
    covers(result, :missing, year.number)
      == not taken.pieces.any(piece => piece.year == year.number)
  }

  claim every label in result {
    if label.topic == :missing { 0 <= label.first <= label.last < taken.years.size }
  }

  claim every year in taken.years {
    covers(result, :drought, year.number) == (weather.spell(year.rain) == :drought)
      and covers(result, :downpour, year.number) == (weather.spell(year.rain) == :downpour)
  }

  // An event is labeled exactly if the core has it.
  claim every event: Event {
    covers(result, topic_of(event.happening), event.year) == taken.events.has(event)
  }

  events = taken.events.map(event => {
    at = taken.end_of(event.year) / taken.length
    Label {
      topic: topic_of(event.happening),
      first: event.year,
      last: event.year,
      from: at,
      to: at,
    }
  })

  events
    + runs(taken, :drought, year => weather.spell(year.rain) == :drought)
    + runs(taken, :downpour, year => weather.spell(year.rain) == :downpour)
    + runs(taken, :missing, year => year.is_missing)
}

spec fn covers(labels: [Label], topic: Topic, year: Int) -> Bool {
  any label in labels { label.topic == topic and label.first <= year <= label.last }
}

// One label for each unbroken run of years that fit.
fn runs(taken: Core, topic: Topic, fits: fn(Year) -> Bool) -> List<Label> {
  claim every label in result {
    label.topic == topic and 0 <= label.first <= label.last < taken.years.size
  }

  claim every i in 0..taken.years.size { covers(result, topic, i) == fits(taken.years[i]) }

  var found = List<Label>(), first = 0
  for number, year in taken.years {
    invariant 0 <= first <= number and every i in first..number { fits(taken.years[i]) }
    invariant first == number or (number < taken.years.size and fits(taken.years[number]))
    invariant every label in found { label.last < first }
    invariant every i in 0..first { covers(found, topic, i) == fits(taken.years[i]) }

    if not fits(year) {
      first = number + 1
    } else if number + 1 == taken.years.size or not fits(taken.years[number + 1]) {
      (from, to) = (taken.end_of(first - 1) / taken.length, taken.end_of(number) / taken.length)
      found.push(Label { topic, first, last: number, from, to })
      first = number + 1
    }
  }

  found
}

// Where a label's words go. Row 0 is nearest the core.
pub data Spot { row: Int, left: F64, right: F64 }

// A label that has no spot still has its mark on the core.
pub data Placed { label: Label, spot: Spot? }

// `letter` is the width of one letter, as a share of the core's length.
pub fn arranged(labels: [Label], letter: F64) -> List<Placed> {
  claim is_permutation(result.map(one => one.label), labels)

  var placed = List<Placed>()
  by_rank = labels.sorted_by(one => (Int(one.topic), one.first - one.last))
  for at, label in by_rank {
    invariant identical(placed.map(one => one.label), by_rank[..at])

    placed.push(Placed { label, spot: free_spot(label, letter, placed) })
  }

  placed.sorted_by(one => one.label.first)
}

fn free_spot(label: Label, letter: F64, placed: [Placed]) -> Spot? {
  width = F64(label.text().char_count() + 2) * letter
  left = max(min((label.from + label.to - width) / 2.0, 1.0 - width), 0.0)
  taken = placed
    .filter(other => other.label.topic.is_below == label.topic.is_below)
    .filter_map(other => other.spot)
  for row in 0..(if label.topic.is_below { 1 } else { 2 }) {
    if taken.all(spot => spot.row != row or spot.right <= left or left + width <= spot.left) {
      return Spot { row, left, right: left + width }
    }
  }

  none
}

// Where one year is on the core, in shares of its length: each piece of its wood, or else its gap.
pub fn stretches_of(taken: Core, year: Int) -> List<(F64, F64)> {
  listed = taken.years.get(year) else return []
  if listed.is_missing {
    gap = taken.end_of(year) / taken.length
    return [(gap, gap)]
  }

  taken.pieces
    .filter(piece => piece.year == year)
    .map(piece => (piece.from / taken.length, piece.to / taken.length))
}

pub data Tick { key year: Int, at: F64 }

// The decades that there's room to mark, each at the end of its ring.
pub fn ticks(taken: Core, letter: F64) -> List<Tick> {
  var found = List<Tick>()
  for year in taken.years {
    tick = Tick {
      year: story.calendar_year(year.number),
      at: taken.end_of(year.number) / taken.length,
    }

    has_room = tick.at - (found.last()?.at else -1.0) > 6.0 * letter
    if tick.year % 10 == 0 and not year.is_missing and has_room { found.push(tick) }
  }

  found
}
