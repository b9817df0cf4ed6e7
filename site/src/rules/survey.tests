// The slow and obvious way to read the face, which the cores are checked against. It looks at one
// point at a time, and uses none of the bore's geometry.
import ./core { Core }
import ./fence_post { post_radius }
import ./plane { Point, Segment, distance }
import ./specimens { encloses }
import ./tree { Tree }

// `posts` has those that were in its way.
data Patch { year: Size, corners: [Point; 4], posts: List<Point> }

// The year whose wood is `reach` millimeters along a line, if there's any wood there.
data Sighting { reach: F64, year: Size? }

// Every patch that's wide enough to reach the line, from the oldest on.
fn patches_near(grown: Tree, line: Segment) -> List<Patch> {
  var found = List<Patch>()
  for year, laid in grown.rings {
    for i, a in laid.grains {
      b = laid.grains[(i + 1) % laid.grains.size]
      corners = [a.inner, a.outer, b.outer, b.inner]
      away = specimens.distance_to(line, a.inner)
      if corners.any(corner => distance(corner, a.inner) >= away) {
        found.push(Patch { year, corners, posts: laid.posts })
      }
    }
  }

  found
}

fn is_in_post(posts: [Point], at: Point) -> Bool {
  posts.any(post => distance(post, at) < post_radius)
}

fn year_at(patches: [Patch], posts: [Point], at: Point) -> Size? {
  if is_in_post(posts, at) { return none }
  patches.first_where(
    patch => encloses(patch.corners, at) and not is_in_post(patch.posts, at)
  )?.year
}

// The middle of each part of a core that isn't wood, such as a post or the space under a lip.
fn hollows(whole: Core) -> List<F64> {
  var found = List<F64>(), end = 0.0
  for piece in whole.pieces {
    expect piece.from >= end
    if piece.from > end + 0.001 { found.push((end + piece.from) / 2.0) }
    end = piece.to
  }

  found
}

// Checks the whole core with this heading, and then cores that stop in all the awkward places.
pub fn check_cores(grown: Tree, heading: Point) {
  line = Segment { from: plane.pith, to: heading * 5000.0 }
  whole = Core(grown, line.to)
  expect whole.is_whole

  patches = patches_near(grown, line)
  steps = List.filled_by(110, step => (F64(step) + 0.37) / 100.0 * whole.length)
  middles = whole.pieces.map(piece => (piece.from + piece.to) / 2.0)
  sightings = (steps + middles + hollows(whole)).map(reach => Sighting {
    reach,
    year: year_at(patches, grown.posts, heading * reach),
  })

  curls = whole.pieces
    .filter(piece => piece.to_season < piece.from_season)
    .map(piece => piece.from + (piece.to - piece.from) * 0.75)
  for stop in hollows(whole) + curls + [steps[30] + 0.1, steps[70] + 0.1, steps[99] + 0.1, 5000.0] {
    check_core(grown, Segment { from: heading * stop, to: line.to }, sightings)
  }
}

// `rest` is the part of the line that's beyond the finger.
fn check_core(grown: Tree, rest: Segment, sightings: [Sighting]) {
  (sample, dragged) = (Core(grown, rest.from), rest.from.length())
  for Sighting { reach, year } in sightings {
    found = sample.pieces.first_where(piece => piece.from <= reach <= piece.to)?.year
    expect found == if reach <= dragged { year } else { none }
  }

  meets_wood = sightings.any(seen => seen.reach > dragged and seen.year is not none)
  meets_edge = specimens.stretches(grown.nodes).any(side => rest.crossing(side) is not none)
  stops_in_wood = sample.pieces.any(piece => piece.to >= dragged)
  expect sample.is_whole == not (meets_wood or meets_edge or stops_in_wood)
}
