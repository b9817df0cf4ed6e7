// Keeping the edge a simple, evenly spaced loop as it grows.
import ./edge { Node }
import ./plane { Point, Segment, distance }

const longest_stretch = 7.0
const shortest_stretch = 0.9

// A stretch that's longer than this is split where the edge turns sharply, to keep a lip round.
const longest_on_a_curve = 2.4
const sharp_turn = 0.3

// `seams` has the lines along which living lips have just been pressed together.
pub data Untangled { nodes: List<Node>, seams: List<Segment> }

// Where the edge has grown into itself, only the outside is kept. This one rule makes a lip cover
// the dead wood that it rolls onto, and makes two lips join when they meet.
pub fn untangled(tangled: [Node]) -> Untangled {
  nodes = from_outermost(tangled)
  whole_area = edge.area(nodes)
  reach = (List.filled_by(nodes.size, i => edge.stretch(nodes, i).length()).max() else 0.0) + 0.001
  var kept: List<Node> = [nodes[0]], seams = List<Segment>(), i = 0
  while i < nodes.size {
    ahead = Segment { from: kept[kept.size - 1].at, to: nodes[edge.next(i, nodes.size)].at }
    if first_crossing(nodes, i, ahead, reach) is some((j, along)) {
      joined = junction(nodes, i, j, ahead.from.mix(ahead.to, along))

      // If the walk began on a twisted tip, then the loop that it would cut off is the trunk.
      cut_off = [joined] + nodes[i + 1..j + 1]
      if edge.area(cut_off) > whole_area / 2.0 { return untangled(cut_off) }
      if joined.is_living() and are_face_to_face(ahead, edge.stretch(nodes, j)) {
        seams.push(seam(joined.at, nodes[i + 1..j + 1]))
      }

      kept.push(joined)
      i = j
    } else {
      i += 1
      if i < nodes.size { kept.push(nodes[i]) }
    }
  }

  Untangled { nodes: kept, seams }
}

// The node that's farthest from the pith is sure to be on the outside, so the walk starts there.
fn from_outermost(nodes: [Node]) -> List<Node> {
  var start = 0
  for i, node in nodes {
    if node.at.length_squared() > nodes[start].at.length_squared() { start = i }
  }

  List.filled_by(nodes.size, i => nodes[(start + i) % nodes.size])
}

// Finds the later stretch that `ahead`, which is the rest of stretch i, runs into first, and says
// how far along that is. No stretch is longer than `reach`.
fn first_crossing(nodes: [Node], i: Int, ahead: Segment, reach: F64) -> (Int, F64)? {
  end = if i == 0 { nodes.size - 1 } else { nodes.size }
  var first: (Int, F64)? = none, nearest = 2.0, j = i + 2
  while j < end {
    if ahead.crossing(edge.stretch(nodes, j)) is some(along) and along < nearest {
      (first, nearest) = (some((j, along)), along)
    }

    // From a node that's far away, the edge needs many stretches to get back here.
    j += (distance(ahead.to, nodes[j].at) / reach - 2.0).to_int_clamped(1, 1000)
  }

  first
}

// The node where stretches i and j cross. Touching living wood doesn't bring dead wood to life.
fn junction(nodes: [Node], i: Int, j: Int, at: Point) -> Node {
  (first, second) = (edge.stretch_health(nodes, i), edge.stretch_health(nodes, j))
  health = if first == :living { second } else { first }
  bark = if health == :living { min(nodes[i].bark, nodes[j].bark) } else { 0.0 }
  Node { at, was: at, health, bark, seed: offspring(nodes[i], nodes[j]) }
}

fn are_face_to_face(a: Segment, b: Segment) -> Bool { (a.to - a.from).dot(b.to - b.from) <= 0.0 }

// A seam runs down to the bottom of the cleft that the buried nodes made a year ago.
fn seam(mouth: Point, buried: [Node]) -> Segment {
  Segment { from: buried.min_by(node => node.was.length())?.was else mouth, to: mouth }
}

fn offspring(a: Node, b: Node) -> u32 { (a.seed *% 747796405) ^ ((b.seed >> 7) *% 277803737 +% 1) }

// Adds living nodes where the edge has stretched, and drops them where it's crowded.
pub fn respaced(nodes: [Node]) -> List<Node> {
  // Every dead node stays just as it was, and there are no new ones.
  claim identical(dead_of(result), dead_of(nodes))

  filled_in(thinned(nodes))
}

spec fn dead_of(nodes: [Node]) -> [Node] { nodes.filter(node => not node.is_living()) }

fn thinned(nodes: [Node]) -> List<Node> {
  claim identical(dead_of(result), dead_of(nodes))

  var kept = List<Node>()
  for i, node in nodes {
    if not node.is_living() or not is_crowded(nodes, i, kept.last() else nodes[nodes.size - 1]) {
      kept.push(node)
    }
  }

  kept
}

fn is_crowded(nodes: [Node], i: Int, before: Node) -> Bool {
  after = nodes[edge.next(i, nodes.size)]
  distance(before.at, nodes[i].at) < shortest_stretch
    or (not after.is_living() and distance(nodes[i].at, after.at) < shortest_stretch)
}

fn filled_in(nodes: [Node]) -> List<Node> {
  claim identical(dead_of(result), dead_of(nodes))

  var filled = List<Node>()
  for i, node in nodes {
    filled.push(node)
    if needs_splitting(nodes, i) { filled.push(midway(node, nodes[edge.next(i, nodes.size)])) }
  }

  filled
}

fn needs_splitting(nodes: [Node], i: Int) -> Bool {
  length = edge.stretch(nodes, i).length()
  if length < longest_on_a_curve or edge.stretch_health(nodes, i) != :living { return false }
  bend = edge.shape_at(nodes, i).bend + edge.shape_at(nodes, edge.next(i, nodes.size)).bend
  length > longest_stretch or bend.abs() * length > sharp_turn
}

fn midway(a: Node, b: Node) -> Node {
  Node {
    at: a.at.mix(b.at, 0.5),
    was: a.was.mix(b.was, 0.5),
    health: :living,
    bark: (a.bark + b.bark) / 2.0,
    seed: offspring(a, b),
  }
}
