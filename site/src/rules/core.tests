import ./plane { point }
import ./specimens { Deed, aged, grow_for }

const far_right = point(5000.0, 0.0)
const far_left = point(-5000.0, 0.0)

test "a core through an untroubled tree has every year, in order" (side: u8) {
  sample = Core(aged(1, 25), plane.heading(F64(side)) * 900.0)
  expect sample.is_whole and sample.years.size == 25 and sample.missing_years().is_empty()
  crossed = sample.pieces.map(piece => piece.year)
  expect crossed == crossed.sorted()
  expect 0.0 < sample.length - sample.end_of(24) < 20.0
}

test "a short core stops at the ring that its tip is in" {
  grown = aged(1, 25)
  boundary = Core(grown, far_right).end_of(9)
  expect Core(grown, point(boundary - 0.01, 0.0)).years.size == 10
  expect Core(grown, point(boundary + 0.01, 0.0)).years.size == 11
  expect Core(grown, plane.pith).years.is_empty()
}

test "a core that comes out through an open scar is missing every year since the fire" {
  var burned = aged(1, 30)
  burned.scorch(far_right)
  grow_for(edit burned, 4)
  expect Core(burned, far_right).missing_years() == [30, 31, 32, 33]
  expect Core(burned, far_left).missing_years().is_empty()
}

test "a core through a closed scar skips the years when it lay open, and meets others twice" {
  var burned = aged(1, 30)
  burned.scorch(far_right)
  grow_for(edit burned, 40)
  sample = Core(burned, point(5000.0, 600.0))
  missing = sample.missing_years()
  expect 5 < missing.size < 25 and missing == List.filled_by(missing.size, i => Size(30 + i))
  expect sample.pieces.any(piece => piece.to_season < piece.from_season)
}

test "a drought's ring is missing on some sides only" {
  var parched = aged(1, 30)
  parched.grow(0)
  grow_for(edit parched, 3)
  found =
    List.filled_by(60, k => Core(parched, plane.heading(F64(k) / 9.5) * 900.0).missing_years())
  expect found.all(missing => missing.is_empty() or missing == [30])
  expect 0 < found.count(missing => missing == [30]) < 30
}

// The slow and obvious way to find the year at a point: try every patch, from the oldest on.
fn year_at(grown: Tree, at: Point) -> Size? {
  for year, laid in grown.rings {
    for i, a in laid.grains {
      b = laid.grains[(i + 1) % laid.grains.size]
      if specimens.encloses([a.inner, a.outer, b.outer, b.inner], at) { return year }
    }
  }

  none
}

test "a core agrees with a search of the whole face" (seed: u16, deeds: [Deed; 6], side: u8) {
  set_time_limit(5m)
  var grown = aged(seed, 8)
  for deed in deeds {
    deed.act_on(edit grown)
    grow_for(edit grown, deed.years, rain: deed.rain)
  }

  // The core is aimed near the first deed, where the rings are hardest to read.
  sample = Core(grown, plane.heading(F64(deeds[0].side) * 0.4 + F64(side) / 500.0 + 0.001) * 900.0)
  for piece in sample.pieces {
    expect year_at(grown, sample.heading * ((piece.from + piece.to) / 2.0)) == piece.year
  }

  for step in 0..100 {
    reach = (F64(step) + 0.37) / 100.0 * sample.length
    listed = sample.pieces.first_where(piece => piece.from <= reach <= piece.to)?.year
    expect listed == year_at(grown, sample.heading * reach)
  }
}
