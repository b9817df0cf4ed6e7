// The labels on a core, and where each goes so that none covers another.
import math
import ./rules/core { Core, Year }
import ./rules/tree { Event, Happening }
import ./rules/weather
import ./spacing { Wish }
import ./story

// What happened to the tree is written above the core, and what's missing is written below it.
// When there isn't room for every label, the earlier rows here keep theirs.
pub table Topic | words: Str    | is_below: Bool {
  fire          | "Fire"        | false
  post          | "Fence post"  | false
  pulled        | "Post pulled" | false
  lean          | "Lean"        | false
  drought       | "Drought"     | false
  healed        | "Healed"      | false
  downpour      | "Downpour"    | false
  missing       | "Missing"     | true
}

pub table topic_of(happening: Happening) -> Topic {
  :fire   => :fire
  :post   => :post
  :pulled => :pulled
  :lean   => :lean
  :healed => :healed
}

// A label is for the years from `first` to `last`, and its stretch of the core is given in shares
// of the core's length.
pub data Label { topic: Topic, first: Int, last: Int, from: F64, to: F64 }

pub fn Label.text(self) -> Text { "{@topic.words} {story.year_span(@first, @last)}" }

pub fn all(taken: Core) -> List<Label> {
  // The "Missing" labels cover just the listed years that the core has no wood of.
  claim every year in taken.years {
    covers(result, :missing, year.number)
      == not taken.pieces.any(piece => piece.year == year.number)
  }

  claim every label in result {
    if label.topic == :missing { 0 <= label.first <= label.last < taken.years.size }
  }

  claim every year in taken.years {
    covers(result, :drought, year.number) == (weather.spell(year.rain) == :drought)
      and covers(result, :downpour, year.number) == (weather.spell(year.rain) == :downpour)
  }

  // An event is labeled exactly if the core has it.
  claim every event: Event {
    covers(result, topic_of(event.happening), event.year) == taken.events.has(event)
  }

  events = taken.events.map(event => {
    at = taken.end_of(event.year) / taken.length
    Label {
      topic: topic_of(event.happening),
      first: event.year,
      last: event.year,
      from: at,
      to: at,
    }
  })

  events
    + runs(taken, :drought, year => weather.spell(year.rain) == :drought)
    + runs(taken, :downpour, year => weather.spell(year.rain) == :downpour)
    + runs(taken, :missing, year => year.is_missing)
}

spec fn covers(labels: [Label], topic: Topic, year: Int) -> Bool {
  any label in labels { label.topic == topic and label.first <= year <= label.last }
}

// One label for each unbroken run of years that fit.
fn runs(taken: Core, topic: Topic, fits: fn(Year) -> Bool) -> List<Label> {
  claim every label in result {
    label.topic == topic and 0 <= label.first <= label.last < taken.years.size
  }

  claim every i in 0..taken.years.size { covers(result, topic, i) == fits(taken.years[i]) }

  var found = List<Label>(), first = 0
  for number, year in taken.years {
    invariant 0 <= first <= number and every i in first..number { fits(taken.years[i]) }
    invariant first == number or (number < taken.years.size and fits(taken.years[number]))
    invariant every label in found { label.last < first }
    invariant every i in 0..first { covers(found, topic, i) == fits(taken.years[i]) }

    if not fits(year) {
      first = number + 1
    } else if number + 1 == taken.years.size or not fits(taken.years[number + 1]) {
      (from, to) = (taken.end_of(first - 1) / taken.length, taken.end_of(number) / taken.length)
      found.push(Label { topic, first, last: number, from, to })
      first = number + 1
    }
  }

  found
}

pub fn Label.mark(self) -> F64 { (@from + @to) / 2.0 }

// Where a label's words go. Row 0 is nearest the core. A line runs from the label's mark to `stem`
// at that row, on between the words there if it's bound for row 1, and ends at `tie`.
pub data Spot { row: Int, left: F64, right: F64, stem: F64, tie: F64 }

// A label that has no spot still has its mark on the core.
pub data Placed { label: Label, spot: Spot? }

// `letter` is the width of one letter, as a share of the core's length.
pub fn arranged(labels: [Label], letter: F64) -> List<Placed> {
  claim is_permutation(result.map(one => one.label), labels)

  by_rank = labels.sorted_by(one => (Int(one.topic), one.first - one.last))
  worded = seated(by_rank.filter(one => not one.topic.is_below), 2, letter)
    + seated(by_rank.filter(one => one.topic.is_below), 1, letter)
  var placed = List<Placed>()
  for at, label in by_rank {
    invariant identical(placed.map(one => one.label), by_rank[..at])

    placed.push(Placed { label, spot: worded.first_where(one => one.label == label)?.spot })
  }

  placed.sorted_by(one => one.label.first)
}

// The width of "Fire 1757" in letters, with its box.
const shortest_label = 12.0

data Seat { label: Label, row: Int }

// Each label in turn joins the row that leaves the lines straightest, and the others move over for
// it. It's left out only if no row has room.
fn seated(labels: [Label], row_count: Size, letter: F64) -> List<Placed> {
  var placed = List<Placed>()
  for label in labels {
    seats = placed.filter_map(one => Seat { label: one.label, row: try one.spot?.row })
    choices = List
      .filled_by(row_count, row => seats + [Seat { label, row }])
      .filter(choice => row_count == 1 or leaves_way_up(choice, letter))
      .filter_map(
        choice => spread(choice.sorted_by(seat => (seat.label.mark(), seat.label.first)), letter)
      )
    if choices.min_by(choice => math.sum_of(choice, one => untidiness(one, letter))) is some(best) {
      placed = best
    }
  }

  placed
}

// Row 0 has to keep a gap for the line of each label that row 1 could still take.
fn leaves_way_up(seats: [Seat], letter: F64) -> Bool {
  near = math.sum_of(seats, seat => if seat.row == 0 { seat.label.width(letter) } else { letter })
  far = math.sum_of(seats, seat => if seat.row == 0 { 0.0 } else { seat.label.width(letter) })
  near + (1.0 - far) / shortest_label <= 1.0
}

// Mostly how far its line slants. Other things being equal, words are best near the core.
fn untidiness(one: Placed, letter: F64) -> F64 {
  spot = one.spot else return 0.0
  slant = (spot.stem - one.label.mark()).abs() + 2.0 * (spot.tie - spot.stem).abs()
  (slant / letter).powi(2) + F64(spot.row) * 4.0
}

// The seats are in the order of their marks, and keep to it in both rows. So no line crosses
// another, and row 0 has a gap for each line that passes through it.
fn spread(seats: [Seat], letter: F64) -> List<Placed>? {
  near = seats.map(seat => if seat.row == 0 {
    Wish { at: seat.label.mark(), width: seat.label.width(letter) }
  } else {
    Wish { at: seat.label.mark(), width: letter, weight: 10.0 }
  })

  near_starts = try spacing.starts(near)
  far = List.filled_by(seats.size, i => if seats[i].row == 0 {
    none
  } else {
    some(Wish { at: near_starts[i] + letter / 2.0, width: seats[i].label.width(letter) })
  })

  far_starts = try spacing.starts(far.filter_map(wish => wish))
  List.filled_by(seats.size, i => {
    Seat { label, row } = seats[i]
    start = if row == 0 {
      near_starts[i]
    } else {
      far_starts[seats[..i].count(seat => seat.row == 1)]
    }

    (left, right) = (start + letter / 4.0, start + label.width(letter) - letter / 4.0)
    tie = (far[i]?.at else label.mark()).clamp(left + letter, right - letter)
    Placed { label, spot: Spot { row, left, right, stem: far[i]?.at else tie, tie } }
  })
}

// This includes its box, and half a letter's gap.
fn Label.width(self, letter: F64) -> F64 { F64(@text().char_count() + 3) * letter }

// Where one year is on the core, in shares of its length: each piece of its wood, or else its gap.
pub fn stretches_of(taken: Core, year: Int) -> List<(F64, F64)> {
  listed = taken.years.get(year) else return []
  if listed.is_missing {
    gap = taken.end_of(year) / taken.length
    return [(gap, gap)]
  }

  taken.pieces
    .filter(piece => piece.year == year)
    .map(piece => (piece.from / taken.length, piece.to / taken.length))
}

pub data Tick { key calendar_year: Int, at: F64 }

// The decades that there's room to mark, each at the end of its ring.
pub fn ticks(taken: Core, placed: [Placed], letter: F64) -> List<Tick> {
  var found = List<Tick>()
  for year in taken.years {
    tick = Tick {
      calendar_year: story.calendar_year(year.number),
      at: taken.end_of(year.number) / taken.length,
    }

    has_room = tick.at - (found.last()?.at else -1.0) > 6.0 * letter
    if tick.calendar_year % 10 != 0 or year.is_missing or not has_room { continue }
    if not placed.any(one => one.passes_below(tick.at, 2.5 * letter)) { found.push(tick) }
  }

  found
}

// Whether its line comes within `reach` of this place, on its way down through the decades.
fn Placed.passes_below(self, at: F64, reach: F64) -> Bool {
  stem = @spot?.stem else return false
  @label.topic.is_below and min(stem, @label.mark()) - reach < at < max(stem, @label.mark()) + reach
}
