// What kills part of the edge.
import ./edge { Node }
import ./plane { Point }

// A flame reaches this far to either side of where it's held, as the cosine of the angle.
const flame_spread = 0.93

// Kills the side of the trunk that faces `toward`.
pub fn burned(nodes: [Node], toward: Point) -> List<Node> {
  // Fire moves nothing, and brings nothing to life.
  claim result.size == nodes.size
  claim every i in 0..nodes.size {
    identical(result[i].at, nodes[i].at) and (nodes[i].is_living() or not result[i].is_living())
  }

  side = toward.normalize_or_zero()
  nodes.map(node => {
    is_in_flames = node.is_living() and node.at.normalize_or_zero().dot(side) > flame_spread
    if is_in_flames { Node { ..node, health: :burned, bark: 0.0 } } else { node }
  })
}
