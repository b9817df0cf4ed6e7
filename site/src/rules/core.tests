import ./plane { point }
import ./specimens { Deed, aged, grow_for, treated }
import ./survey

const far_right = point(5000.0, 0.0)
const far_left = point(-5000.0, 0.0)

test "a core through an untroubled tree has every year, in order" (side: u8) {
  sample = Core(aged(1, 25), plane.heading(F64(side)) * 900.0)
  expect sample.is_whole and sample.years.size == 25 and sample.missing_years().is_empty()
  crossed = sample.pieces.map(piece => piece.year)
  expect crossed == crossed.sorted()
  expect 0.0 < sample.length - sample.end_of(24) < 20.0
}

test "a short core stops at the ring that its tip is in" {
  grown = aged(1, 25)
  boundary = Core(grown, far_right).end_of(9)
  expect Core(grown, point(boundary - 0.01, 0.0)).years.size == 10
  expect Core(grown, point(boundary + 0.01, 0.0)).years.size == 11
  expect Core(grown, point(boundary + 0.00005, 0.0)).years.size == 11
  expect Core(grown, plane.pith).years.is_empty()
}

test "a core that comes out through an open scar is missing every year since the fire" {
  var burned = aged(1, 30)
  burned.scorch(far_right)
  grow_for(edit burned, 4)
  expect Core(burned, far_right).missing_years() == [30, 31, 32, 33]
  expect Core(burned, far_left).missing_years().is_empty()
}

test "a core through a closed scar skips the years when it lay open, and meets others twice" {
  var burned = aged(1, 30)
  burned.scorch(far_right)
  grow_for(edit burned, 40)
  sample = Core(burned, point(5000.0, 600.0))
  missing = sample.missing_years()
  expect 5 < missing.size < 25 and missing == List.filled_by(missing.size, i => Size(30 + i))
  expect sample.pieces.any(piece => piece.to_season < piece.from_season)
}

test "a drought's ring is missing on some sides only" {
  var parched = aged(1, 30)
  parched.grow(0)
  grow_for(edit parched, 3)
  found =
    List.filled_by(60, k => Core(parched, plane.heading(F64(k) / 9.5) * 900.0).missing_years())
  expect found.all(missing => missing.is_empty() or missing == [30])
  expect 0 < found.count(missing => missing == [30]) < 30
}

test "a core agrees with a search of the whole face" (seed: u16, deeds: [Deed; 6], side: u8) {
  set_time_limit(5m)

  // The core is aimed near the first deed, where the rings are hardest to read.
  heading = plane.heading(F64(deeds[0].side) * 0.4 + F64(side) / 500.0 + 0.001)
  survey.check_cores(treated(seed, deeds), heading)
}

test "so does one of a full-grown tree, through its old scars and its open one" {
  set_time_limit(10m)
  var grown = aged(1, 20)
  for act in [specimens.Act.scorch, :press_post, :push, :scorch] {
    act.apply(edit grown, far_right)
    grow_for(edit grown, 6, rain: 0)
    grow_for(edit grown, 80)
  }

  expect grown.age() == 300 and specimens.wound_count(grown.nodes) == 1
  for angle in [0.001, 0.07, 0.15, 3.0] { survey.check_cores(grown, plane.heading(angle)) }
}

test "a core that stops under a lip isn't whole, and has none of the lip's years" {
  var burned = aged(1, 30)
  burned.scorch(far_right)
  grow_for(edit burned, 12)
  var tried = 0
  for step in 0..100 {
    whole = Core(burned, plane.heading(F64(step) * 0.004) * 900.0)
    lip = whole.pieces.first_where(piece => piece.year >= 30) else continue
    if lip.from < whole.end_of(29) + 0.2 { continue }
    short = Core(burned, whole.heading * (lip.from - 0.1))
    expect not short.is_whole and short.years.size == 30 and short.missing_years().is_empty()
    tried += 1
  }

  expect tried > 0
}

test "a post neither hides the ring that it rests on, nor has any wood in it" {
  var fenced = aged(1, 30)
  fenced.grow(10)
  heading = plane.heading(F64(each(0..12)) * 0.01 + 0.001)
  width = Core(fenced, heading * 900.0).width_of(30)
  fenced.press_post(heading)
  grow_for(edit fenced, 45)
  short = Core(fenced, fenced.posts[0] + heading * 29.99)
  expect not short.is_whole and short.width_of(30).is_near(width, 1e-6)

  // A lip may creep into the crevice in front of the post, but no farther.
  expect short.pieces.all(piece => piece.to < fenced.posts[0].length() - 29.9999)
  expect short.inclusions.map(found => found.stuff) == [:pith, :post]
  survey.check_cores(fenced, heading)
}

test "a whole core that grazes the tip of a lip has that lip's year" {
  grown = treated(833, [
    Deed { act: :scorch, side: 3, years: 6, rain: 79 },
    Deed { act: :scorch, side: 5, years: 1, rain: 43 },
    Deed { act: :press_post, side: 4, years: 8, rain: 66 },
  ])
  expect not Core(grown, plane.heading(1.265) * 900.0).years[22].is_missing
  survey.check_cores(grown, plane.heading(1.265))
}

test "the arrow keys' cores run exactly through nodes, and still have each year once" {
  grown = aged(u16(each(1..4)), each(1, 25))
  sample = Core(grown, each(specimens.arrows) * 100_000.0)
  expect sample.years.size == grown.age() and sample.missing_years().is_empty()
  for year in 0..grown.age() {
    expect sample.width_of(year).is_near(sample.end_of(year) - sample.end_of(year - 1), 0.001)
  }
}

test "the char under a burned lip hides none of the wood that was there before it" {
  var burned = aged(1, 30)
  burned.scorch(far_right)
  grow_for(edit burned, 12)
  burned.scorch(far_right)
  for step in 0..60 {
    sample = Core(burned, plane.heading(F64(step) * 0.005) * 900.0)
    chars = sample.inclusions.filter(found => found.stuff == :char)
    expect not chars.is_empty()
    for char in chars {
      fire = if char.from < sample.end_of(29) + 0.001 { 29 } else { 41 }
      earlier = sample.pieces.filter(piece => piece.year <= fire)
      expect earlier.all(piece => min(piece.to, char.to) - max(piece.from, char.from) < 0.001)
    }
  }
}

// A deed may add to what a core holds, but each earlier year keeps all of its wood.
fn expect_same_wood(before: Tree, after: Tree, toward: Point) {
  (first, again) = (Core(before, toward * 5000.0), Core(after, toward * 5000.0))
  for year in 0..before.age() {
    expect again.width_of(year).is_near(first.width_of(year), 0.001)
  }
}

test "a post takes nothing from the tip of a lip" {
  grown = treated(1353, [
    Deed { act: :scorch, side: 15, years: 6, rain: 100 },
    Deed { act: :press_post, side: 14, years: 2, rain: 100 },
  ])
  var fenced = copy grown
  fenced.press_post(far_right)
  expect fenced.posts.size == 2
  for grain in grown.rings[15].grains { expect_same_wood(grown, fenced, grain.outer) }
}

test "no deed takes wood from an earlier ring, however it's aimed" (seed: u16, deeds: [Deed; 5]) {
  set_time_limit(5m)
  var grown = aged(seed, 1)
  for deed in deeds {
    deed.play_out(edit grown)

    // The wood that's most at risk is where the edge has cut a corner.
    outline = grown.nodes.map(node => node.at)
    for corner in grown.rings.flat_map(laid => laid.grains.map(grain => grain.outer)) {
      if outline.has(corner) or specimens.encloses(outline, corner) { continue }
      for act in specimens.Act.all {
        var after = copy grown
        act.apply(edit after, corner)
        after.grow(deed.rain)
        expect_same_wood(grown, after, corner)
      }
    }
  }
}

fn has_char(burned: Tree, toward: Point) -> Bool {
  Core(burned, toward * 5000.0).inclusions.any(found => found.stuff == :char)
}

test "a seedling is charred where the flame is held" {
  var burned = aged(27, 1)
  burned.scorch(plane.heading(11.0))
  expect has_char(burned, plane.heading(11.0))
}

test "so is a corner of wood that stands outside the edge" {
  var burned = aged(1723, 1)
  for (side, years) in [(4.8, 4), (1.6, 4), (2.4, 8)] {
    burned.push(plane.heading(side))
    grow_for(edit burned, years, rain: 0)
  }

  burned.scorch(plane.heading(3.6))
  expect has_char(burned, plane.heading(3.6))
}

test "a fire on any side of an unhurt tree leaves char that a core on that side finds" (
  seed: u16,
  deeds: [Deed; 3],
) {
  set_time_limit(5m)
  var grown = aged(seed, 1)
  for deed in deeds {
    Deed { ..deed, act: :push }.play_out(edit grown)
    for step in 0..40 {
      var burned = copy grown
      burned.scorch(plane.heading(F64(step)))
      expect has_char(burned, plane.heading(F64(step)))
    }
  }
}

// Steps toward the pith until there's wood that nothing is drawn over.
fn year_by_walking(taken: Core, reach: F64) -> Int {
  var at = reach
  while at > tree.pith_radius {
    is_hidden = taken.inclusions.any(found => found.from < at < found.to)
    if not is_hidden
        and taken.pieces.first_where(piece => piece.from <= at < piece.to) is some(under) {
      return under.year
    }

    at -= 0.002
  }

  0
}

test "each place on a core gives its wood's year, or that of the nearest wood toward the pith" {
  grown = specimens.eventful(each(43, 50, 97))

  // These go through the burn, under each lip, through the post and through clear wood.
  taken = Core(grown, plane.heading(each(0.0, 0.2, -0.25, -1.57, -1.45, 3.0)) * 900.0)
  for step in 0..=400 {
    reach = taken.length * F64(step) / 400.0
    expect (reach, Int(taken.year_at(reach))) == (reach, year_by_walking(taken, reach))
  }
}

test "a core has an empty stretch where a post was pulled, and agrees with a search of the face" {
  pulled = specimens.fenced_in_1757(1787, pulled_in: 1781)
  (taken, center) = (Core(pulled, far_right), pulled.holes[0].x)
  expect taken.inclusions.map(found => found.stuff) == [:pith, :bark]
  expect taken.pieces.all(piece => piece.to < center - 29.999 or piece.from > center + 29.999)
  expect taken.missing_years() == List.filled_by(23, i => Size(31 + i))
  for angle in [0.001, 0.1, -0.19] { survey.check_cores(pulled, plane.heading(angle)) }
}

test "pulling a post uncovers no wood, so every earlier year reads as it did" {
  year = each(1760, 1781)
  (left_in, pulled) =
    (specimens.fenced_in_1757(year), specimens.fenced_in_1757(year, pulled_in: year))
  for step in -50..=50 {
    expect_same_wood(left_in, pulled, plane.heading(F64(step) * 0.005))
  }
}
