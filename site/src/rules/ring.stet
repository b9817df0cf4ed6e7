// One year's wood. A ring is made whole, and nothing here or elsewhere can change it afterward.
import ./appetite { Season }
import ./edge { Node, Shape }
import ./fence_post
import ./plane { Point }
import ./share
import ./weather { Rain }

// The wood that one node of the edge laid down, on its way from `inner` to `outer`. Wood
// near a wound is soaked in `resin`, from 0 to 1.
pub data Grain { inner: Point, outer: Point, wood: Size, strain: F64, resin: F64, seed: u32 }

// The grains run around the trunk, and together hold the year's wood to the last unit. `posts` has
// those that stood when it was laid. The line between two grains may cut across one of them, but
// the ring has no wood there, even after that post is pulled.
pub type Ring {
  pub readonly rain: Rain,
  pub readonly wood: Size,
  pub readonly grains: List<Grain>,
  pub readonly posts: List<Point>,
}
  claim @grains.sum(grain => grain.wood) == @wood

// Shares `wood` around an edge.
pub fn Ring.new(nodes: [Node], wood: Size, season: Season, posts: [Point] = []) -> Ring {
  require nodes.any(node => node.is_living())
  claim result.wood == wood and result.rain == season.rain
  claim result.lies_on(nodes)

  shapes = edge.broad_shapes(nodes, widest_wrinkle(nodes, wood, season))
  shares = share.among_living(wood, appetite.bids(nodes, shapes, season))
  moves = moves_for(nodes, shapes, shares)
  from_wounds = edge.distances_from_wounds(nodes)
  var grains = List<Grain>()
  for i, given in shares {
    inner = nodes[i].at
    path = plane.Segment { from: inner, to: inner + moves[i] }
    outer = if given == 0 { inner } else { fence_post.held_back(path, posts) }
    strain = appetite.strain(inner, season)
    resin = plane.ease(45.0, 0.0, from_wounds[i])
    grains.push(Grain { inner, outer, wood: given, strain, resin, seed: nodes[i].seed })
  }

  Ring { rain: season.rain, wood, grains, posts }
}

// The ring starts at this edge, and has neither wood nor width where the edge is dead.
pub spec fn Ring.lies_on(self, nodes: [Node]) -> Bool {
  @grains.size == nodes.size and every i in 0..nodes.size {
    identical(@grains[i].inner, nodes[i].at)
      and (nodes[i].is_living()
        or (@grains[i].wood == 0 and identical(@grains[i].outer, nodes[i].at)))
  }
}

// A ring has to overlook any wrinkle that's narrow beside its own width. Otherwise it overfills
// each hollow and leaves a larger bulge, until the edge is in shreds. But it mustn't overlook the
// whole curve of a seedling.
fn widest_wrinkle(nodes: [Node], wood: Size, season: Season) -> F64 {
  width = F64(wood) / weather.units_per_square_mm / max(edge.living_length(nodes), 1.0)
  min(2.0 * width * appetite.propping(season.lean.length()), 2.0 * edge.radius(nodes))
}

// Each node's way to the outside of its wood. Smoothing takes a little off every bulge, which is
// much of a thin ring, so they're all scaled together until they take in the whole of the wood.
fn moves_for(nodes: [Node], shapes: [Shape], shares: [Size]) -> List<Point> {
  pushed =
    List.filled_by(nodes.size, i => nodes[i].at + shapes[i].outward * depth(shares[i], shapes[i]))
  moves = List.filled_by(nodes.size, i => relaxed(pushed, i, nodes[i].at) - nodes[i].at)

  // The area that they sweep is `slope * scale + curve * scale²`.
  (ahead, behind) = (area_swept(nodes, moves, 1.0), area_swept(nodes, moves, -1.0))
  (slope, curve) = ((ahead - behind) / 2.0, (ahead + behind) / 2.0)
  wanted = F64(shares.sum()) / weather.units_per_square_mm
  room = slope * slope + 4.0 * curve * wanted

  // If only a crevice is left alive, the wood may not fit, and it mustn't shoot out to find room.
  if slope <= 0.0 or room < 0.0 { return moves }
  scale = min(2.0 * wanted / (slope + room.sqrt()), 4.0)
  moves.map(move => move * scale)
}

fn area_swept(nodes: [Node], moves: [Point], scale: F64) -> F64 {
  moved = List.filled_by(nodes.size, i => Node { ..nodes[i], at: nodes[i].at + moves[i] * scale })
  edge.area(moved) - edge.area(nodes)
}

// How far a node has to move to take in its wood. A bulge fans out as it grows, so needs less.
fn depth(wood: Size, shape: Shape) -> F64 {
  flat = F64(wood) / weather.units_per_square_mm / shape.span
  2.0 * flat / (1.0 + (1.0 + 2.0 * max(shape.bend, 0.0) * flat).sqrt())
}

// Draws a node toward its neighbors, but never by so much that it would go backward.
fn relaxed(pushed: [Point], i: Int, inner: Point) -> Point {
  between = pushed[edge.previous(i, pushed.size)].mix(pushed[edge.next(i, pushed.size)], 0.5)
  pushed[i] + plane.limited((between - pushed[i]) * 0.5, 0.3 * plane.distance(pushed[i], inner))
}
