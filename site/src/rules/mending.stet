// Keeping the edge a simple, evenly spaced loop as it grows.
import ./edge { Node }
import ./plane { Point, Segment, distance }

const longest_stretch = 7.0
const shortest_stretch = 0.9

// A stretch that's longer than this is split where the edge turns sharply, to keep a lip round.
const longest_on_a_curve = 2.4
const sharp_turn = 0.3

const deepest_seam = 40.0

// A junction is set this far outside its crossing. Otherwise a twisted loop would leave two nodes
// in the very same place, and next year's walk couldn't tell which way to turn there.
const clearance = 0.00001

// A crossing that's within this share of a stretch's end is only touching it.
const touching = 1e-9

// `seams` has the lines along which living lips have just been pressed together.
pub data Untangled { nodes: List<Node>, seams: List<Segment> }

// Where the edge has grown into itself, only the outside is kept. This one rule makes a lip cover
// the dead wood that it rolls onto, and makes two lips join when they meet.
//
// The outside is found by walking around it, and taking the outward turn at every crossing.
pub fn untangled(nodes: [Node]) -> Untangled {
  reach = (List.filled_by(nodes.size, i => edge.stretch(nodes, i).length()).max() else 0.0) + 0.001
  (start, first_leg) = outermost(nodes)
  var kept: List<Node> = [nodes[start]], seams = List<Segment>(), leg = first_leg
  for _ in 0..4 * nodes.size {
    end = leg.end(nodes.size)
    ahead = Segment { from: kept[kept.size - 1].at, to: nodes[end].at }
    if first_crossing(nodes, leg, ahead, reach) is some((onto, at)) {
      outward = (leg.outward(nodes) + onto.outward(nodes)).normalize_or_zero()
      kept.push(junction(nodes, leg.stretch, onto.stretch, at + outward * clearance))
      if seam(nodes, leg.stretch, onto.stretch, at) is some(line) { seams.push(line) }
      leg = onto
    } else if end == start {
      if edge.area(kept) < edge.area(nodes) * 0.75 { break }
      return Untangled { nodes: kept, seams }
    } else {
      kept.push(nodes[end])
      leg = leg.following(nodes.size)
    }
  }

  // Only rounding could lead the walk astray. Next year's edge will cross in other places.
  Untangled { nodes, seams: [] }
}

// One stretch of the walk. It goes backward around a loop that has been twisted inside out.
data Leg { stretch: Int, is_forward: Bool }

fn Leg.end(self, count: Int) -> Int {
  if @is_forward { edge.next(@stretch, count) } else { @stretch }
}

fn Leg.outward(self, nodes: [Node]) -> Point {
  side = edge.stretch(nodes, @stretch)
  along = (side.to - side.from).normalize_or_zero() * (if @is_forward { 1.0 } else { -1.0 })
  plane.point(along.y, -along.x)
}

fn Leg.following(self, count: Int) -> Leg { Leg.leaving(@end(count), @is_forward, count) }

fn Leg.leaving(node: Int, is_forward: Bool, count: Int) -> Leg {
  Leg { stretch: if is_forward { node } else { edge.previous(node, count) }, is_forward }
}

// The node that's farthest from the pith is sure to be on the outside, so the walk starts there.
fn outermost(nodes: [Node]) -> (Int, Leg) {
  var start = 0
  for i, node in nodes {
    if node.at.length_squared() > nodes[start].at.length_squared() { start = i }
  }

  (start, Leg.leaving(start, edge.shape_at(nodes, start).bend >= 0.0, nodes.size))
}

// Finds the first stretch that crosses `ahead`, which is the rest of this leg, and the place where
// it does. No stretch is longer than `reach`.
fn first_crossing(nodes: [Node], leg: Leg, ahead: Segment, reach: F64) -> (Leg, Point)? {
  var first: (Leg, Point)? = none, nearest = 1.0 - touching, j = 0
  while j < nodes.size {
    other = edge.stretch(nodes, j)
    if j != leg.stretch and ahead.crossing(other) is some(along) and touching < along < nearest {
      is_forward = (other.to - other.from).cross(ahead.to - ahead.from) > 0.0
      first = (Leg { stretch: j, is_forward }, ahead.from.mix(ahead.to, along))
      nearest = along
    }

    // From a node that's far away, the edge needs many stretches to get back here.
    j += (distance(ahead.to, other.from) / reach - 2.0).to_int_clamped(1, 1000)
  }

  first
}

// The node where stretches i and j cross. Touching living wood doesn't bring dead wood to life.
fn junction(nodes: [Node], i: Int, j: Int, at: Point) -> Node {
  (first, second) = (edge.stretch_health(nodes, i), edge.stretch_health(nodes, j))
  health = if first == :living { second } else { first }
  bark = if health == :living { min(nodes[i].bark, nodes[j].bark) } else { 0.0 }
  Node { at, was: at, health, bark, seed: offspring(nodes[i], nodes[j]) }
}

// Living lips that meet face to face trap their bark between them. The seam runs from where
// stretches i and j cross, down to the bottom of the cleft that was there a year ago.
fn seam(nodes: [Node], i: Int, j: Int, mouth: Point) -> Segment? {
  (a, b) = (edge.stretch(nodes, i), edge.stretch(nodes, j))
  are_living = edge.stretch_health(nodes, i) == :living and edge.stretch_health(nodes, j) == :living
  if not are_living or (a.to - a.from).dot(b.to - b.from) > 0.0 { return none }
  cleft = List.filled_by((j - i).floor_mod(nodes.size), k => nodes[(i + 1 + k) % nodes.size].was)
  nearby = cleft.filter(at => distance(at, mouth) < deepest_seam)
  Segment { from: try nearby.min_by(at => at.length()), to: mouth }
}

fn offspring(a: Node, b: Node) -> u32 { (a.seed *% 747796405) ^ ((b.seed >> 7) *% 277803737 +% 1) }

// Adds living nodes where the edge has stretched, and drops them where it's crowded.
pub fn respaced(nodes: [Node]) -> List<Node> {
  // Every dead node stays just as it was, and there are no new ones.
  claim identical(dead_of(result), dead_of(nodes))

  filled_in(thinned(nodes))
}

spec fn dead_of(nodes: [Node]) -> [Node] { nodes.filter(node => not node.is_living()) }

fn thinned(nodes: [Node]) -> List<Node> {
  claim identical(dead_of(result), dead_of(nodes))

  var kept = List<Node>()
  for i, node in nodes {
    if not node.is_living() or not is_crowded(nodes, i, kept.last() else nodes[nodes.size - 1]) {
      kept.push(node)
    }
  }

  kept
}

fn is_crowded(nodes: [Node], i: Int, before: Node) -> Bool {
  after = nodes[edge.next(i, nodes.size)]
  distance(before.at, nodes[i].at) < shortest_stretch
    or (not after.is_living() and distance(nodes[i].at, after.at) < shortest_stretch)
}

fn filled_in(nodes: [Node]) -> List<Node> {
  claim identical(dead_of(result), dead_of(nodes))

  var filled = List<Node>()
  for i, node in nodes {
    filled.push(node)
    if needs_splitting(nodes, i) { filled.push(midway(node, nodes[edge.next(i, nodes.size)])) }
  }

  filled
}

fn needs_splitting(nodes: [Node], i: Int) -> Bool {
  length = edge.stretch(nodes, i).length()
  if length < longest_on_a_curve or edge.stretch_health(nodes, i) != :living { return false }
  bend = edge.shape_at(nodes, i).bend + edge.shape_at(nodes, edge.next(i, nodes.size)).bend
  length > longest_stretch or bend.abs() * length > sharp_turn
}

fn midway(a: Node, b: Node) -> Node {
  Node {
    at: a.at.mix(b.at, 0.5),
    was: a.was.mix(b.was, 0.5),
    health: :living,
    bark: (a.bark + b.bark) / 2.0,
    seed: offspring(a, b),
  }
}
