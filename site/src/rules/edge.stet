// The edge of the wood: a closed chain of nodes, which runs clockwise on the screen. It needn't be
// round, or even face away from the pith, which is what lets a lip of wood curl over a wound.
import math { tau }
import ./plane { Point, Segment, distance }

// Crushed wood knows which post's wound it's part of, by where that post stands or stood.
pub type Health = living | burned | crushed(by: Point)

// `was` is where the node stood a year ago, and `bark` is how thick the bark is over it. Its `seed`
// stays with it from ring to ring, so that the grain of the wood can follow it.
pub data Node { at: Point, was: Point, health: Health = :living, bark: F64 = 0.0, seed: u32 = 0 }

pub fn Node.is_living(self) -> Bool { @health == :living }

pub fn circle(radius: F64, count: Size) -> List<Node> {
  List.filled_by(count, i => {
    at = plane.heading(F64(i) * tau / F64(count)) * radius
    Node { at, was: at, seed: u32.wrap(i) *% 2654435761 }
  })
}

pub fn next(i: Int, count: Int) -> Int {
  if i + 1 == count { 0 } else { i + 1 }
}

pub fn previous(i: Int, count: Int) -> Int {
  if i == 0 { count - 1 } else { i - 1 }
}

// The stretch from node i to the next.
pub fn stretch(nodes: [Node], i: Int) -> Segment {
  Segment { from: nodes[i].at, to: nodes[next(i, nodes.size)].at }
}

// A stretch is dead only if both of its ends are. With one living end, it's the margin of a wound.
pub fn stretch_health(nodes: [Node], i: Int) -> Health {
  if nodes[i].is_living() { :living } else { nodes[next(i, nodes.size)].health }
}

// The shape of the edge at one node. `span` is the length of edge that the node answers for, and
// `bend` is in radians for each millimeter: positive on a bulge, and negative in a hollow.
pub data Shape { outward: Point, span: F64, bend: F64 }

// Directions and bends are averaged over a few nodes, or each ring would magnify the last one's
// wrinkles.
pub fn shapes(nodes: [Node]) -> List<Shape> {
  var found = List.filled_by(nodes.size, i => shape_at(nodes, i))
  turns = blurred(found.map(shape => shape.bend * shape.span), 6)
  spans = blurred(found.map(shape => shape.span), 6)
  across = blurred(found.map(shape => shape.outward.x), 1)
  down = blurred(found.map(shape => shape.outward.y), 1)
  for i, edit shape in found {
    shape.outward = plane.point(across[i], down[i]).normalize() else shape.outward
    shape.bend = turns[i] / spans[i]
  }

  found
}

// The shapes as a wide ring meets them, each averaged over the living edge for `reach` millimeters
// to either side. A few nodes aren't enough for that, since they may be very close together.
pub fn broad_shapes(nodes: [Node], reach: F64) -> List<Shape> {
  (fine, count) = (shapes(nodes), nodes.size)
  List.filled_by(count, i => {
    span = fine[i].span
    var outward = fine[i].outward * span, turn = fine[i].bend * span, length = span
    for step in [1, count - 1] {
      var j = i, gone = 0.0
      for _ in 0..count / 2 {
        gone += distance(nodes[j].at, nodes[(j + step) % count].at)
        j = (j + step) % count
        if gone >= reach or not nodes[j].is_living() { break }
        weight = fine[j].span * (1.0 - gone / reach)
        outward += fine[j].outward * weight
        turn += fine[j].bend * weight
        length += weight
      }
    }

    Shape { outward: outward.normalize_or_zero(), span, bend: turn / length }
  })
}

// The shape at one node, going by its two neighbors alone.
pub fn shape_at(nodes: [Node], i: Int) -> Shape {
  arriving = nodes[i].at - nodes[previous(i, nodes.size)].at
  leaving = nodes[next(i, nodes.size)].at - nodes[i].at
  along = (arriving.normalize_or_zero() + leaving.normalize_or_zero()).normalize_or_zero()
  span = max((arriving.length() + leaving.length()) / 2.0, 0.01)
  turn = arriving.cross(leaving).atan2(arriving.dot(leaving))
  Shape { outward: plane.point(along.y, -along.x), span, bend: turn / span }
}

// Averages each value with its neighbors around the edge, several times over.
pub fn blurred(take values: List<F64>, times: Int) -> List<F64> {
  count = values.size
  for _ in 0..times {
    values = List.filled_by(count, i => {
      (values[previous(i, count)] + 2.0 * values[i] + values[next(i, count)]) / 4.0
    })
  }

  values
}

// How far each node is from the nearest dead one, along the edge. It's infinite if none is dead.
pub fn distances_from_wounds(nodes: [Node]) -> List<F64> {
  count = nodes.size
  var found = nodes.map(node => if node.is_living() { F64.infinity() } else { 0.0 })

  // It takes two laps each way, since the nearest wound may be across the ends of the list.
  for step in 0..2 * count {
    (i, j) = (step % count, next(step % count, count))
    found[j] = min(found[j], found[i] + distance(nodes[i].at, nodes[j].at))
  }

  for step in reverse 0..2 * count {
    (i, j) = (step % count, next(step % count, count))
    found[i] = min(found[i], found[j] + distance(nodes[i].at, nodes[j].at))
  }

  found
}

// The area inside the edge, in square millimeters.
pub fn area(nodes: [Node]) -> F64 {
  var doubled = 0.0
  for i, node in nodes { doubled += node.at.cross(nodes[next(i, nodes.size)].at) }
  doubled / 2.0
}

// The radius of a round trunk with as much wood.
pub fn radius(nodes: [Node]) -> F64 { (area(nodes).abs() / math.pi).sqrt() }

pub fn living_length(nodes: [Node]) -> F64 {
  var length = 0.0
  for i in 0..nodes.size {
    if stretch_health(nodes, i) == :living { length += stretch(nodes, i).length() }
  }

  length
}
