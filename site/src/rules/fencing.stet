// Finding the place for a new post.
import ./bore
import ./edge { Node }
import ./fence_post { are_overlapping, post_radius, through_post }
import ./plane { Point, Segment, distance }
import ./ring { Ring }

// Where a post comes to rest, when it's slid toward the pith from far away on that side. It's none
// if an earlier post is in the way.
pub fn resting_place(nodes: [Node], rings: [Ring], posts: [Point], toward: Point) -> Point? {
  claim if result is some(post) { stops_short(post, toward, rings) }
  claim if result is some(post) {
    every other in posts { not are_overlapping(other, post) }
  }

  side = try toward.normalize()
  var reach = 0.0
  for i, node in nodes {
    reach = past_stretch(past_corner(reach, side, node.at), side, edge.stretch(nodes, i))
  }

  place = side * past_rings(reach, side, rings)
  if posts.any(post => distance(post, place) < 2.0 * post_radius) { none } else { place }
}

// The edge drops crowded nodes, so a sliver of a ring can stand outside it.
fn past_rings(at_edge: F64, side: Point, rings: [Ring]) -> F64 {
  claim is_beyond(result, side, rings)

  var reach = at_edge
  for laid in rings {
    for i, grain in laid.grains {
      reach = past_corner(reach, side, grain.outer)

      // This runs in each frame while a post is held, and nearly all the wood is far too deep.
      if grain.outer.dot(side) < at_edge - 3.0 * post_radius { continue }
      for end in [grain.inner, laid.grains[edge.next(i, laid.grains.size)].outer] {
        reach = past_stretch(reach, side, Segment { from: grain.outer, to: end })
      }
    }
  }

  reach
}

// These two move a post that's `reach` from the pith farther out, if it has to be to clear the
// wood.
fn past_corner(reach: F64, side: Point, corner: Point) -> F64 {
  (_, touches) = through_post(side, corner) else return reach
  farther(reach, touches)
}

fn past_stretch(reach: F64, side: Point, stretch: Segment) -> F64 {
  claim identical(result, reach) or result > reach

  touches = bore.crossing(side, beside(stretch, side)) else return reach
  farther(reach, touches)
}

fn farther(reach: F64, other: F64) -> F64 {
  if other > reach { other } else { reach }
}

// On its way in from that side, the post hasn't gone past a corner of any ring.
pub spec fn stops_short(post: Point, toward: Point, rings: [Ring]) -> Bool {
  side = toward.normalize() else return false
  any reach: F64 {
    identical(post, side * reach) and is_beyond(reach, side, rings)
  }
}

spec fn is_beyond(reach: F64, side: Point, rings: [Ring]) -> Bool {
  every laid in rings {
    every grain in laid.grains {
      if through_post(side, grain.outer) is some((_, touches)) { not (touches > reach) }
    }
  }
}

// Where a post's center can be, when the post lies against this stretch from that side.
fn beside(stretch: Segment, side: Point) -> Segment {
  along = (stretch.to - stretch.from).normalize_or_zero()
  offset = plane.point(along.y, -along.x) * post_radius.copysign(side.cross(along))
  Segment { from: stretch.from + offset, to: stretch.to + offset }
}
