// Keeping the edge a simple, evenly spaced loop as it grows.
import ./edge { Node }
import ./plane { Point, Segment, distance }

const longest_stretch = 7.0
const shortest_stretch = 0.9

// A stretch that's longer than this is split where the edge turns sharply, to keep a lip round.
const longest_on_a_curve = 2.4
const sharp_turn = 0.3

const deepest_seam = 40.0

// A junction is set this far outside its crossing. Otherwise a twisted loop would leave two nodes
// in the very same place, and next year's walk couldn't tell which way to turn there.
// Where three stretches cross almost at one point, that step can carry the walk over the third, or
// leave a kink between two junctions. It then starts again, with the next of these.
const clearances = [1e-5, 1e-7, 2e-4]

// A crossing that's within this share of a stretch's end is only touching it.
const touching = 1e-9

// `seams` has the lines along which living lips have just been pressed together.
pub data Untangled { nodes: List<Node>, seams: List<Segment> }

// Where the edge has grown into itself, only the outside is kept. This one rule makes a lip cover
// the dead wood that it rolls onto, and makes two lips join when they meet.
pub fn untangled(nodes: [Node]) -> Untangled {
  claim is_untangling(nodes, result.nodes)

  var found: Untangled? = none
  for clearance in clearances {
    outside = walked_around(nodes, clearance) else continue
    if not has_kink(outside.nodes) { return outside }
    found = outside
  }

  // No edge is known to defeat every walk. If one does, next year's will cross in other places.
  found else Untangled { nodes, seams: [] }
}

fn has_kink(nodes: [Node]) -> Bool {
  for i in 0..nodes.size {
    if edge.stretch(nodes, i).crossing(edge.stretch(nodes, (i + 2) % nodes.size)) is not none {
      return true
    }
  }

  false
}

// Finds the outside by taking the outward turn at every crossing. It's none if the walk goes
// astray.
fn walked_around(nodes: [Node], clearance: F64) -> Untangled? {
  claim if result is some(outside) { is_untangling(nodes, outside.nodes) }

  reach = (List.filled_by(nodes.size, i => edge.stretch(nodes, i).length()).max() else 0.0) + 0.001
  (start, first_leg) = outermost(nodes)
  var kept: List<Node> = [nodes[start]], seams = List<Segment>(), leg = first_leg
  for _ in 0..4 * nodes.size {
    invariant has_junction(nodes, kept) or has_skipped_none(nodes, kept, start, leg)

    end = leg.end(nodes.size)
    ahead = Segment { from: kept[kept.size - 1].at, to: nodes[end].at }
    if first_crossing(nodes, leg, ahead, reach) is some((onto, at)) {
      outward = (leg.outward(nodes) + onto.outward(nodes)).normalize_or_zero()
      kept.push(junction(nodes, leg.stretch, onto.stretch, at + outward * clearance))
      if seam(nodes, leg.stretch, onto.stretch, at) is some(line) { seams.push(line) }
      leg = onto
    } else if end == start {
      if edge.area(kept) < edge.area(nodes) * 0.75 { break }
      return Untangled { nodes: kept, seams }
    } else {
      kept.push(nodes[end])
      leg = leg.following(nodes.size)
    }
  }

  none
}

// Untangling changes no node and adds only junctions. Without a junction, it drops no node either.
pub spec fn is_untangling(before: [Node], after: [Node]) -> Bool {
  (every node in after { is_among(before, node) or is_junction(before, node) })
    and (has_junction(before, after) or every node in before { is_among(after, node) })
}

spec fn has_junction(nodes: [Node], kept: [Node]) -> Bool {
  any node in kept { is_junction(nodes, node) }
}

// The walk has kept every node from the start up to this leg.
spec fn has_skipped_none(nodes: [Node], kept: [Node], start: Int, leg: Leg) -> Bool {
  (first, last) = if leg.is_forward {
    (start, leg.stretch)
  } else {
    (if leg.stretch + 1 == nodes.size { 0 } else { leg.stretch + 1 }, start)
  }

  every i in 0..nodes.size {
    if first <= i <= last or last < first <= i or i <= last < first { is_among(kept, nodes[i]) }
  }
}

spec fn is_among(nodes: [Node], node: Node) -> Bool {
  any other in nodes { identical(other, node) }
}

// A junction is born of two stretches, and is alive only if both of them are.
spec fn is_junction(nodes: [Node], node: Node) -> Bool {
  any i in 0..nodes.size {
    any j in 0..nodes.size {
      i != j
        and node.seed == offspring(nodes[i], nodes[j])
        and node.is_living() == (has_living_end(nodes, i) and has_living_end(nodes, j))
    }
  }
}

spec fn has_living_end(nodes: [Node], i: Int) -> Bool {
  require 0 <= i < nodes.size

  nodes[i].is_living() or nodes[(i + 1) % nodes.size].is_living()
}

// One stretch of the walk. It goes backward around a loop that has been twisted inside out.
data Leg { stretch: Int, is_forward: Bool }

fn Leg.end(self, count: Int) -> Int {
  if @is_forward { edge.next(@stretch, count) } else { @stretch }
}

fn Leg.outward(self, nodes: [Node]) -> Point {
  side = edge.stretch(nodes, @stretch)
  along = (side.to - side.from).normalize_or_zero() * (if @is_forward { 1.0 } else { -1.0 })
  plane.point(along.y, -along.x)
}

fn Leg.following(self, count: Int) -> Leg { Leg.leaving(@end(count), @is_forward, count) }

fn Leg.leaving(node: Int, is_forward: Bool, count: Int) -> Leg {
  Leg { stretch: if is_forward { node } else { edge.previous(node, count) }, is_forward }
}

// The node that's farthest from the pith is sure to be on the outside, so the walk starts there.
fn outermost(nodes: [Node]) -> (Int, Leg) {
  claim 0 <= result.0 < nodes.size
  claim result.1 == Leg.leaving(result.0, result.1.is_forward, nodes.size)

  var start = 0
  for i, node in nodes {
    if node.at.length_squared() > nodes[start].at.length_squared() { start = i }
  }

  (start, Leg.leaving(start, edge.shape_at(nodes, start).bend >= 0.0, nodes.size))
}

// Finds the first stretch that crosses `ahead`, which is the rest of this leg, and the place where
// it does. No stretch is longer than `reach`.
fn first_crossing(nodes: [Node], leg: Leg, ahead: Segment, reach: F64) -> (Leg, Point)? {
  claim if result is some((onto, _)) {
    0 <= onto.stretch < nodes.size and onto.stretch != leg.stretch
  }

  var first: (Leg, Point)? = none, nearest = 1.0 - touching, j = 0
  while j < nodes.size {
    other = edge.stretch(nodes, j)
    if j != leg.stretch and ahead.crossing(other) is some(along) and touching < along < nearest {
      is_forward = (other.to - other.from).cross(ahead.to - ahead.from) > 0.0
      first = (Leg { stretch: j, is_forward }, ahead.from.mix(ahead.to, along))
      nearest = along
    }

    // From a node that's far away, the edge needs many stretches to get back here.
    j += (distance(ahead.to, other.from) / reach - 2.0).to_int_clamped(1, 1000)
  }

  first
}

// The node where stretches i and j cross. Touching living wood doesn't bring dead wood to life.
fn junction(nodes: [Node], i: Int, j: Int, at: Point) -> Node {
  claim if i != j { is_junction(nodes, result) }

  (first, second) = (edge.stretch_health(nodes, i), edge.stretch_health(nodes, j))
  health = if first == :living { second } else { first }
  bark = if health == :living { min(nodes[i].bark, nodes[j].bark) } else { 0.0 }
  Node { at, was: at, health, bark, seed: offspring(nodes[i], nodes[j]) }
}

// Living lips that meet face to face trap their bark between them. The seam runs from where
// stretches i and j cross, down to the bottom of the cleft that was there a year ago.
fn seam(nodes: [Node], i: Int, j: Int, mouth: Point) -> Segment? {
  (a, b) = (edge.stretch(nodes, i), edge.stretch(nodes, j))
  are_living = edge.stretch_health(nodes, i) == :living and edge.stretch_health(nodes, j) == :living
  if not are_living or (a.to - a.from).dot(b.to - b.from) > 0.0 { return none }
  cleft = List.filled_by((j - i).floor_mod(nodes.size), k => nodes[(i + 1 + k) % nodes.size].was)
  nearby = cleft.filter(at => distance(at, mouth) < deepest_seam)
  Segment { from: try nearby.min_by(at => at.length()), to: mouth }
}

fn offspring(a: Node, b: Node) -> u32 { (a.seed *% 747796405) ^ ((b.seed >> 7) *% 277803737 +% 1) }

// Adds living nodes where the edge has stretched, and drops them where it's crowded.
pub fn respaced(nodes: [Node]) -> List<Node> {
  claim is_respacing(nodes, result)

  filled_in(thinned(nodes))
}

// Every dead node stays just as it was, and a new node has a living parent.
pub spec fn is_respacing(before: [Node], after: [Node]) -> Bool {
  identical(dead_of(after), dead_of(before))
    and every node in after { is_among(before, node) or is_midway(before, node) }
}

spec fn is_midway(nodes: [Node], node: Node) -> Bool {
  any a in nodes {
    any b in nodes {
      (a.is_living() or b.is_living()) and identical(node.at, a.at.mix(b.at, 0.5))
    }
  }
}

spec fn dead_of(nodes: [Node]) -> [Node] { nodes.filter(node => not node.is_living()) }

fn thinned(nodes: [Node]) -> List<Node> {
  claim identical(dead_of(result), dead_of(nodes))
  claim every node in result { is_among(nodes, node) }

  var kept = List<Node>()
  for i, node in nodes {
    if not node.is_living() or not is_crowded(nodes, i, kept.last() else nodes[nodes.size - 1]) {
      kept.push(node)
    }
  }

  kept
}

fn is_crowded(nodes: [Node], i: Int, before: Node) -> Bool {
  after = nodes[edge.next(i, nodes.size)]
  distance(before.at, nodes[i].at) < shortest_stretch
    or (not after.is_living() and distance(nodes[i].at, after.at) < shortest_stretch)
}

fn filled_in(nodes: [Node]) -> List<Node> {
  claim identical(dead_of(result), dead_of(nodes))
  claim every node in result { is_among(nodes, node) or is_midway(nodes, node) }

  var filled = List<Node>()
  for i, node in nodes {
    filled.push(node)
    if needs_splitting(nodes, i) { filled.push(midway(node, nodes[edge.next(i, nodes.size)])) }
  }

  filled
}

fn needs_splitting(nodes: [Node], i: Int) -> Bool {
  length = edge.stretch(nodes, i).length()
  if length < longest_on_a_curve or edge.stretch_health(nodes, i) != :living { return false }
  bend = edge.shape_at(nodes, i).bend + edge.shape_at(nodes, edge.next(i, nodes.size)).bend
  length > longest_stretch or bend.abs() * length > sharp_turn
}

fn midway(a: Node, b: Node) -> Node {
  Node {
    at: a.at.mix(b.at, 0.5),
    was: a.was.mix(b.was, 0.5),
    health: :living,
    bark: (a.bark + b.bark) / 2.0,
    seed: offspring(a, b),
  }
}
