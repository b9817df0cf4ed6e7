import math
import ./rules/plane { point }
import ./rules/specimens { Deed, aged, grow_for }
import ./rules/tree { Tree }

fn parched_then_burned() -> Tree {
  var grown = aged(1, 20)
  grow_for(edit grown, 3, rain: 15)
  grow_for(edit grown, 1, rain: 90)
  grown.push(point(0.0, 0.5))
  grow_for(edit grown, 6)
  grown.scorch(point(1.0, 0.0))
  grow_for(edit grown, 4)
  grown
}

test "a core is labeled with the events of its years" {
  taken = Core(parched_then_burned(), point(900.0, 0.0))
  found = all(taken)
  expect found.map(label => label.text())
    == ["Lean 1750", "Fire 1756", "Drought 1747–1749", "Downpour 1750", "Missing 1757–1760"]

  // The drought's narrow rings are followed by one wide one, and only char follows the fire.
  (fire, drought, downpour) = (found[1], found[2], found[3])
  expect drought.to == downpour.from and drought.to - drought.from < downpour.to - downpour.from
  expect ((1.0 - fire.from) * taken.length).is_near(2.0, 0.001)
}

test "a short core has no labels for later years" {
  expect all(Core(parched_then_burned(), point(50.0, 0.0))).is_empty()
}

test "a missing year gets no tick, and nor does a crowded one" {
  taken = Core(parched_then_burned(), point(900.0, 0.0))
  expect ticks(taken, [], 0.01).map(tick => tick.calendar_year) == [1730, 1740, 1750]
  expect ticks(taken, [], 0.08).map(tick => tick.calendar_year) == [1730, 1750]
}

test "no label is dropped, covers another or hangs off the core" (deeds: [Deed; 10]) {
  set_time_limit(5m)
  grown = specimens.treated(1, deeds, age: 5)
  found = all(Core(grown, point(900.0, 0.0)))
  placed = arranged(found, 0.008)
  expect placed.size == found.size
  for i, one in placed {
    spot = one.spot else continue
    expect 0.0 <= spot.left and spot.right <= 1.0001
    for other in placed[..i] {
      if other.spot is some(near) and other.label.topic.is_below == one.label.topic.is_below {
        expect near.row != spot.row or max(near.left, spot.left) >= min(near.right, spot.right)
      }
    }
  }

  expect_clear_lines(placed)
}

// Each line ends on its own words, and crosses neither another line nor other words.
fn expect_clear_lines(placed: [Placed]) {
  for one in placed {
    spot = one.spot else continue
    expect spot.left < spot.tie < spot.right
    for other in placed.filter(other => other.label.topic.is_below == one.label.topic.is_below) {
      near = other.spot else continue
      if one.label.mark() < other.label.mark() { expect spot.stem < near.stem }
      if spot.row == 1 and near.row == 0 { expect not (near.left <= spot.stem <= near.right) }
      if spot.row == 1 and near.row == 1 { expect (spot.stem < near.stem) == (spot.tie < near.tie) }
    }
  }
}

test "labels keep their words until the rows are nearly full, however close their marks are" (
  marks: List<(Topic, u8)>,
) {
  found = List.filled_by(marks.size, i => {
    at = F64(marks[i].1) / 255.0
    Label { topic: marks[i].0, first: i, last: i, from: at, to: at }
  })

  placed = arranged(found, 0.012)
  expect_clear_lines(placed)
  for one in placed.filter(one => one.spot is none) {
    beside = placed.filter(other => other.label.topic.is_below == one.label.topic.is_below)
    nearest = beside
      .filter_map(other => other.spot)
      .map(spot => if spot.row == 0 { spot.right - spot.left + 0.006 } else { 0.012 })

    // The nearer row may be keeping two letters' room, for a shorter label's line.
    expect math.sum_of(nearest, width => width) + one.label.width(0.012) > 1.0 - 2.0 * 0.012
    raised = beside.filter(other => other.spot?.row == 1).map(other => other.label.width(0.012))
    expect one.label.topic.is_below
      or math.sum_of(raised, width => width) + one.label.width(0.012) > 0.999
  }
}

test "a decade gets no number where a Missing label's line would cross it" {
  var grown = aged(1, 24)
  grown.scorch(point(1.0, 0.0))
  grow_for(edit grown, 4)
  taken = Core(grown, point(900.0, 0.0))
  expect ticks(taken, [], 0.01).map(tick => tick.calendar_year) == [1730, 1740, 1750]
  expect ticks(taken, arranged(all(taken), 0.01), 0.01).map(tick => tick.calendar_year)
    == [1730, 1740]
}

test "a year is marked on each piece of its wood, at its gap, or nowhere if it isn't listed" {
  // This line goes under a lip, and so through some years twice.
  taken = Core(specimens.eventful(50), plane.heading(0.12) * 900.0)
  var has_met_twice = false
  for year in 0..50 {
    found = stretches_of(taken, year)
    expect (math.sum_of(found, ((from, to)) => to - from) * taken.length).is_near(
      taken.width_of(year),
      1e-6,
    )
    expect taken.years[year].is_missing == (found.size == 1 and found[0].0 == found[0].1)
    has_met_twice = has_met_twice or found[found.size - 1].0 > found[0].1 + 0.02
  }

  expect has_met_twice and stretches_of(taken, 50).is_empty()
}

test "a row that's filled to its end doesn't keep labels out of the row above" {
  marks: List<(Topic, F64)> = [
    (:downpour, 0.0), (:post, 101.0), (:lean, 176.0), (:downpour, 0.0), (:lean, 85.0),
    (:lean, 216.0), (:fire, 0.0), (:fire, 0.0), (:drought, 13.0),
  ]
  found = List.filled_by(marks.size, i => {
    Label { topic: marks[i].0, first: i, last: i, from: marks[i].1 / 255.0, to: marks[i].1 / 255.0 }
  })

  expect arranged(found, 0.012).all(one => one.spot is not none)
}
