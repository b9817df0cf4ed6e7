// What kills part of the edge.
import ./bore
import ./edge { Health, Node }
import ./plane { Point, Segment, distance }
import ./ring { Ring }

pub const post_radius = 30.0

// A post is driven through the bark, and bruises this much further in.
const bruise = 4.0

// A flame reaches this far to either side of where it's held: as the cosine of an angle on a young
// trunk, and in millimeters on an old one, which would never close a wound that wide.
const flame_spread = 0.92
const flame_reach = 75.0

// Where a lip lands on dead wood, their junction is nearer to that wood than this.
const hairline = 0.001

// Kills the side of the trunk that faces `toward`.
pub fn burned(nodes: [Node], toward: Point) -> List<Node> {
  claim only_kills(nodes, result)

  side = toward.normalize_or_zero()
  List.filled_by(nodes.size, i => {
    if is_in_flame(nodes, i, side) { killed(nodes[i], :burned) } else { nodes[i] }
  })
}

// A seedling's nodes are few, so the stretch that the flame points at always burns to both ends.
fn is_in_flame(nodes: [Node], i: Int, side: Point) -> Bool {
  at = nodes[i].at
  is_near = at.normalize_or_zero().dot(side) > flame_spread and at.cross(side).abs() < flame_reach
  is_near or [edge.previous(i, nodes.size), i].any(j => {
    bore.crossing(side, edge.stretch(nodes, j)) is some(reach) and reach > 0.0
  })
}

// Where a post comes to rest, when it's slid toward the pith from far away on that side. It's none
// if an earlier post is in the way.
pub fn resting_place(nodes: [Node], rings: [Ring], posts: [Point], toward: Point) -> Point? {
  claim if result is some(post) { stops_short(post, toward, rings) }
  claim if result is some(post) {
    every other in posts { not are_overlapping(other, post) }
  }

  side = try toward.normalize()
  var reach = 0.0
  for i, node in nodes {
    reach = past_stretch(past_corner(reach, side, node.at), side, edge.stretch(nodes, i))
  }

  place = side * past_rings(reach, side, rings)
  if posts.any(post => distance(post, place) < 2.0 * post_radius) { none } else { place }
}

pub spec fn are_overlapping(post: Point, other: Point) -> Bool {
  distance(post, other) < post_radius + post_radius
}

pub spec fn are_apart(posts: [Point]) -> Bool {
  every later in 0..posts.size {
    every earlier in 0..later { not are_overlapping(posts[earlier], posts[later]) }
  }
}

// The edge drops crowded nodes, so a sliver of a ring can stand outside it.
fn past_rings(at_edge: F64, side: Point, rings: [Ring]) -> F64 {
  claim is_beyond(result, side, rings)

  var reach = at_edge
  for laid in rings {
    for i, grain in laid.grains {
      reach = past_corner(reach, side, grain.outer)

      // This runs in each frame while a post is held, and nearly all the wood is far too deep.
      if grain.outer.dot(side) < at_edge - 3.0 * post_radius { continue }
      for end in [grain.inner, laid.grains[edge.next(i, laid.grains.size)].outer] {
        reach = past_stretch(reach, side, Segment { from: grain.outer, to: end })
      }
    }
  }

  reach
}

// These two move a post that's `reach` from the pith farther out, if it has to be to clear the
// wood.
fn past_corner(reach: F64, side: Point, corner: Point) -> F64 {
  (_, touches) = through_post(side, corner) else return reach
  farther(reach, touches)
}

fn past_stretch(reach: F64, side: Point, stretch: Segment) -> F64 {
  claim identical(result, reach) or result > reach

  touches = bore.crossing(side, beside(stretch, side)) else return reach
  farther(reach, touches)
}

fn farther(reach: F64, other: F64) -> F64 {
  if other > reach { other } else { reach }
}

// On its way in from that side, the post hasn't gone past a corner of any ring.
pub spec fn stops_short(post: Point, toward: Point, rings: [Ring]) -> Bool {
  side = toward.normalize() else return false
  any reach: F64 {
    identical(post, side * reach) and is_beyond(reach, side, rings)
  }
}

spec fn is_beyond(reach: F64, side: Point, rings: [Ring]) -> Bool {
  every laid in rings {
    every grain in laid.grains {
      if through_post(side, grain.outer) is some((_, touches)) { not (touches > reach) }
    }
  }
}

// Where a post's center can be, when the post lies against this stretch from that side.
fn beside(stretch: Segment, side: Point) -> Segment {
  along = (stretch.to - stretch.from).normalize_or_zero()
  offset = plane.point(along.y, -along.x) * post_radius.copysign(side.cross(along))
  Segment { from: stretch.from + offset, to: stretch.to + offset }
}

// How far a line from the origin has gone when it enters a post, and when it leaves it.
pub fn through_post(heading: Point, center: Point) -> (F64, F64)? {
  overlap = post_radius.powi(2) - center.cross(heading).powi(2)
  if overlap <= 0.0 { return none }
  (center.dot(heading) - overlap.sqrt(), center.dot(heading) + overlap.sqrt())
}

// Kills the edge where a post has just been pressed against it. One that's set in the open dent of
// another takes over that wound.
pub fn bruised(nodes: [Node], post: Point) -> List<Node> {
  claim only_kills(nodes, result)

  nodes.map(node => if node.health is :crushed(hole) and is_in_dent(post, hole) {
    Node { ..node, health: :crushed(post) }
  } else if distance(node.at, post) < post_radius + bruise {
    killed(node, :crushed(post))
  } else {
    node
  })
}

// The post overlaps the place where another stood, and isn't off to one side of its middle.
fn is_in_dent(post: Point, hole: Point) -> Bool {
  distance(post, hole) < 2.0 * post_radius
    and through_post(hole.normalize_or_zero(), post) is not none
}

// Wood can't grow into a post, so a node's path ends where it meets one.
pub fn held_back(path: Segment, posts: [Point]) -> Point {
  heading = (path.to - path.from).normalize() else return path.to
  var length = path.length()
  for post in posts {
    (enters, leaves) = through_post(heading, post - path.from) else continue
    if leaves > 0.0 { length = min(length, max(enters, 0.0)) }
  }

  path.from + heading * length
}

// A node that has grown up against a post is crushed there.
pub fn pinched(node: Node, posts: [Point]) -> Node {
  claim identical(result.at, node.at)
  claim not lives_against(result, posts)

  post = posts.first_where(one => distance(one, node.at) < post_radius + 0.01) else return node
  killed(node, :crushed(post))
}

// A node that's held back ends up on the post's surface, give or take some rounding.
pub spec fn lives_against(node: Node, posts: [Point]) -> Bool {
  node.is_living() and any post in posts { distance(post, node.at) <= post_radius + 0.001 }
}

// A wound has closed when none of it is left on the edge, however near another one may be. This
// goes by the edge alone, so a wound that has closed has no say in it.
pub fn has_closed(before: [Node], after: [Node]) -> Bool {
  claim if is_unhurt(before) { not result }
  claim if is_unhurt(after) and not is_unhurt(before) { result }

  still_dead = after.filter(node => not node.is_living())
  open_wounds(before).any(wound => not still_dead.any(node => is_part_of(wound, node)))
}

pub spec fn is_unhurt(nodes: [Node]) -> Bool {
  every node in nodes { node.is_living() }
}

// Each wound is an unbroken run of dead nodes.
fn open_wounds(nodes: [Node]) -> List<List<Node>> {
  claim result.is_empty() == is_unhurt(nodes)

  var found = List<List<Node>>()
  for i, node in nodes {
    if node.is_living() { continue }
    if i == 0 or nodes[i - 1].is_living() { found.push([]) }
    found[found.size - 1].push(node)
  }

  // One wound may lie across the ends of the list.
  if found.size > 1 and not nodes[0].is_living() and not nodes[nodes.size - 1].is_living() {
    rest = found.remove(0)
    found[found.size - 1].append(rest)
  }

  found
}

// Dead wood never moves, so what's left of a wound lies along it. But a wound spreads around a
// post, so all the wood that one post crushes belongs together.
fn is_part_of(wound: [Node], dead: Node) -> Bool {
  for i, node in wound {
    along = Segment { from: wound[max(i - 1, 0)].at, to: node.at }
    if along.distance_to(dead.at) < hairline { return true }
  }

  dead.health is :crushed(_) and wound.any(node => node.health == dead.health)
}

fn killed(node: Node, cause: Health) -> Node {
  if node.is_living() { Node { ..node, health: cause, bark: 0.0 } } else { node }
}

// A wound moves nothing, and brings nothing to life.
pub spec fn only_kills(before: [Node], after: [Node]) -> Bool {
  after.size == before.size and every i in 0..before.size {
    identical(after[i].at, before[i].at) and (before[i].is_living() or not after[i].is_living())
  }
}
