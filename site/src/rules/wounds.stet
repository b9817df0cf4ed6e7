// What kills part of the edge.
import ./bore
import ./edge { Health, Node }
import ./fence_post { post_radius, through_post }
import ./plane { Point, distance }

// A post is driven through the bark, and bruises this much further in.
const bruise = 4.0

// A flame reaches this far to either side of where it's held: as the cosine of an angle on a young
// trunk, and in millimeters on an old one, which would never close a wound that wide.
const flame_spread = 0.92
const flame_reach = 75.0

// Kills the side of the trunk that faces `toward`.
pub fn burned(nodes: [Node], toward: Point) -> List<Node> {
  claim only_kills(nodes, result)

  side = toward.normalize_or_zero()
  List.filled_by(nodes.size, i => {
    if is_in_flame(nodes, i, side) { killed(nodes[i], :burned) } else { nodes[i] }
  })
}

// A seedling's nodes are few, so the stretch that the flame points at always burns to both ends.
fn is_in_flame(nodes: [Node], i: Int, side: Point) -> Bool {
  at = nodes[i].at
  is_near = at.normalize_or_zero().dot(side) > flame_spread and at.cross(side).abs() < flame_reach
  is_near or [edge.previous(i, nodes.size), i].any(j => {
    bore.crossing(side, edge.stretch(nodes, j)) is some(reach) and reach > 0.0
  })
}

// Kills the edge where a post has just been pressed against it. One that's set in the open dent of
// another takes over that wound.
pub fn bruised(nodes: [Node], post: Point) -> List<Node> {
  claim only_kills(nodes, result)

  nodes.map(node => if node.health is :crushed(hole) and is_in_dent(post, hole) {
    Node { ..node, health: :crushed(post) }
  } else if distance(node.at, post) < post_radius + bruise {
    killed(node, :crushed(post))
  } else {
    node
  })
}

// The post overlaps the place where another stood, and isn't off to one side of its middle.
fn is_in_dent(post: Point, hole: Point) -> Bool {
  distance(post, hole) < 2.0 * post_radius
    and through_post(hole.normalize_or_zero(), post) is not none
}

// A node that has grown up against a post is crushed there.
pub fn pinched(node: Node, posts: [Point]) -> Node {
  claim identical(result.at, node.at)
  claim not lives_against(result, posts)

  post = posts.first_where(one => distance(one, node.at) < post_radius + 0.01) else return node
  killed(node, :crushed(post))
}

// A node that's held back ends up on the post's surface, give or take some rounding.
pub spec fn lives_against(node: Node, posts: [Point]) -> Bool {
  node.is_living() and any post in posts { distance(post, node.at) <= post_radius + 0.001 }
}

pub spec fn is_unhurt(nodes: [Node]) -> Bool {
  every node in nodes { node.is_living() }
}

fn killed(node: Node, cause: Health) -> Node {
  if node.is_living() { Node { ..node, health: cause, bark: 0.0 } } else { node }
}

// A wound moves nothing, and brings nothing to life.
pub spec fn only_kills(before: [Node], after: [Node]) -> Bool {
  after.size == before.size and every i in 0..before.size {
    identical(after[i].at, before[i].at) and (before[i].is_living() or not after[i].is_living())
  }
}
