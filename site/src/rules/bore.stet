// What a straight line from the pith passes through.
import ./edge { Node }
import ./fence_post
import ./plane { Point, Segment }
import ./ring { Grain, Ring }

// Anything thinner than this, in millimeters, is a rounding error and not wood.
const thinnest = 0.0001

// A stretch of the line that lies in one year's wood. `from` and `to` are distances from the pith.
// The seasons are how far through that year's growth each end is, from 0 to 1. They run backward
// under the curl of a lip, where the line meets the newest wood first.
pub data Piece { year: Size, from: F64, to: F64, from_season: F64, to_season: F64, grain: Grain }

// How far from the pith a line with this heading crosses a segment. It's negative if that's behind
// the pith. A corner that's exactly on the line counts for just one of the segments that share it.
pub fn crossing(heading: Point, side: Segment) -> F64? {
  side.from.mix(side.to, try share_before(heading, side)).dot(heading)
}

fn share_before(heading: Point, side: Segment) -> F64? {
  (start, end) = (heading.cross(side.from), heading.cross(side.to))
  if (start > 0.0) == (end > 0.0) { none } else { start / (start - end) }
}

// Where the line crosses the edge for the last time, and how thick the bark is there.
pub fn way_out(nodes: [Node], heading: Point) -> (F64, F64) {
  claim every i in 0..nodes.size {
    if crossing(heading, edge.stretch(nodes, i)) is some(reach) { not (reach > result.0) }
  }

  claim result.0 >= 0.0
  claim result.0 == 0.0
    or any i in 0..nodes.size { crossing(heading, edge.stretch(nodes, i)) == result.0 }

  var farthest = (0.0, 0.0)
  for i, node in nodes {
    reach = crossing(heading, edge.stretch(nodes, i)) else continue
    if reach > farthest.0 { farthest = (reach, node.bark) }
  }

  farthest
}

// Whether the edge goes all round a place. The line from a place under a lip crosses the edge too,
// but comes out of the wood only as often as it goes in.
pub fn is_inside(nodes: [Node], at: Point) -> Bool {
  heading = at.normalize() else return true
  var crossed = 0
  for i in 0..nodes.size {
    if crossing(heading, edge.stretch(nodes, i)) is some(reach) and reach > at.length() {
      crossed += 1
    }
  }

  crossed % 2 == 1
}

// The wood along the line, from the pith outward. Where a lip has pressed into earlier wood or a
// post, it's the earlier wood or the post that's there, as it is in the picture.
pub fn pieces(rings: [Ring], posts: [Point], heading: Point) -> List<Piece> {
  claim every piece in result { piece.year < rings.size }
  claim every piece in result { is_clear(piece.from, piece.to, posts, heading) }

  var found = List<Piece>(), gaps: List<(F64, F64)> = [(0.0, F64.infinity())]
  for at, post in posts {
    invariant every gap in gaps { is_clear(gap.0, gap.1, posts[..at], heading) }

    (enters, leaves) = fence_post.through_post(heading, post) else continue
    gaps = without(gaps, enters, leaves)
  }

  for year, laid in rings {
    invariant every gap in gaps { is_clear(gap.0, gap.1, posts, heading) }
    invariant every piece in found { is_clear(piece.from, piece.to, posts, heading) }

    for whole in through_ring(laid, heading) {
      for (from, to) in gaps {
        if whole.between(from, to) is some(part) and part.to - part.from > thinnest {
          found.push(Piece { ..part, year })
        }
      }

      gaps = without(gaps, whole.from, whole.to)
    }
  }

  found.sorted_by(piece => piece.from)
}

// This stretch of the line has some length, is ahead of the pith, and isn't in any post.
pub spec fn is_clear(from: F64, to: F64, posts: [Point], heading: Point) -> Bool {
  0.0 <= from < to and every post in posts {
    if fence_post.through_post(heading, post) is some((enters, leaves)) {
      not (enters < to and from < leaves)
    }
  }
}

// As much of the wood as a line of this length reaches.
pub fn up_to(wood: [Piece], length: F64) -> List<Piece> {
  claim every part in result {
    part.to <= length and any piece in wood {
      piece.year == part.year and piece.from <= part.from < part.to <= piece.to
    }
  }

  claim every piece in wood {
    if 0.0 <= piece.from < piece.to and piece.from < length {
      any part in result {
        part.year == piece.year and part.from == piece.from and part.to == min(piece.to, length)
      }
    }
  }

  wood.filter_map(piece => piece.between(0.0, length))
}

fn without(gaps: [(F64, F64)], low: F64, high: F64) -> List<(F64, F64)> {
  claim every part in result {
    not (low < part.1 and part.0 < high) and any gap in gaps { gap.0 <= part.0 < part.1 <= gap.1 }
  }

  var left = List<(F64, F64)>()
  for (from, to) in gaps {
    if min(to, low) - from > thinnest { left.push((from, min(to, low))) }
    if to - max(from, high) > thinnest { left.push((max(from, high), to)) }
  }

  left
}

fn Piece.between(self, low: F64, high: F64) -> Piece? {
  claim if result is some(part) {
    part.year == @year
      and @from <= part.from < part.to <= @to
      and low <= part.from
      and part.to <= high
  }

  (from, to) = (max(@from, low), min(@to, high))
  if not (from < to) { return none }
  Piece { ..self, from, to, from_season: @season_at(from), to_season: @season_at(to) }
}

fn Piece.season_at(self, reach: F64) -> F64 {
  @from_season + (@to_season - @from_season) * (reach - @from) / (@to - @from)
}

// A ring is a chain of four-sided patches, one between each grain and the next, less its posts.
fn through_ring(laid: Ring, heading: Point) -> List<Piece> {
  var found = List<Piece>()
  for i, grain in laid.grains {
    neighbor = laid.grains[edge.next(i, laid.grains.size)]
    if (grain.wood == 0 and neighbor.wood == 0) or is_aside(grain, neighbor, heading) { continue }
    for pair in crossings(grain, neighbor, heading).chunks(2) {
      ((from, from_season), (to, to_season)) = (pair[0], pair[1])
      found.push(Piece { year: 0, from, to, from_season, to_season, grain })
    }
  }

  for post in laid.posts {
    (enters, leaves) = fence_post.through_post(heading, post) else continue
    found = found.filter_map(piece => piece.between(0.0, enters))
      + found.filter_map(piece => piece.between(leaves, F64.infinity()))
  }

  found
}

fn is_aside(a: Grain, b: Grain, heading: Point) -> Bool {
  side = heading.cross(a.inner) > 0.0
  [a.outer, b.inner, b.outer].all(corner => (heading.cross(corner) > 0.0) == side)
}

// Each place where the line enters or leaves a patch, in order, with the season there.
fn crossings(a: Grain, b: Grain, heading: Point) -> List<(F64, F64)> {
  corners = [(a.inner, 0.0), (a.outer, 1.0), (b.outer, 1.0), (b.inner, 0.0)]
  var found = List<(F64, F64)>()
  for k, (from, from_season) in corners {
    (to, to_season) = corners[(k + 1) % 4]
    part = share_before(heading, Segment { from, to }) else continue
    found.push((from.mix(to, part).dot(heading), from_season + (to_season - from_season) * part))
  }

  found.sorted_by(((reach, _)) => reach)
}
