import random
import ./plane { point }
import ./specimens { crosses_itself }

fn chain(corners: [(F64, F64)]) -> List<Node> {
  corners.map(((x, y)) => Node { at: point(x, y), was: point(x, y) })
}

fn corners_of(nodes: [Node]) -> List<(F64, F64)> {
  nodes.map(node => (node.at.x.round_to(4), node.at.y.round_to(4)))
}

// A square whose right side crosses itself at (8, 0).
fn crossed_lips() -> List<Node> {
  chain([
    (-20.0, -10.0), (10.0, -10.0), (12.0, -4.0), (4.0, 4.0), (4.0, -4.0), (12.0, 4.0), (10.0, 10.0),
    (-10.0, 10.0),
  ])
}

test "an edge that doesn't cross itself keeps all of its nodes" {
  mended = untangled(edge.circle(80.0, 120))
  expect mended.nodes.size == 120 and mended.seams.is_empty()
}

test "two lips that have crossed are joined, and leave a seam" {
  mended = untangled(crossed_lips())
  expect crosses_itself(crossed_lips()) and not crosses_itself(mended.nodes)
  expect corners_of(mended.nodes[2..5]) == [(12.0, -4.0), (8.0, 0.0), (12.0, 4.0)]
  expect mended.nodes.size == 7 and mended.nodes.all(node => node.is_living())
  expect mended.seams.map(line => (line.from.x, line.to)) == [(4.0, point(8.0, 0.0))]
}

fn scribble(seed: u16) -> List<Node> {
  var dice = random.new(seed), nodes = edge.circle(100.0, 200)
  for edit node in nodes { node.at += point(dice.float(), dice.float()) * 12.0 }
  nodes
}

test "an edge that's far more tangled than any tree's comes out as one loop" (seed: u16) {
  expect crosses_itself(scribble(seed)) and not crosses_itself(untangled(scribble(seed)).nodes)
}

test "so does one in which three stretches cross almost at one point" {
  expect not crosses_itself(untangled(scribble(each(25223, 44943))).nodes)
}

test "where a lip lands on dead wood, the rest of that wood stays dead" {
  dead = each(2, 4)
  var nodes = crossed_lips()
  nodes[dead].health = :burned
  nodes[dead + 1].health = :burned
  mended = untangled(nodes).nodes
  expect corners_of(mended)[3] == (8.0, 0.0) and mended[3].health == :burned
}

test "long stretches are split, unless they're dead" {
  var nodes = edge.circle(200.0, 100)
  expect respaced(nodes).size == 200
  for i in 10..21 { nodes[i].health = :burned }
  expect respaced(nodes).size == 190
}

test "crowded nodes are dropped" { expect respaced(edge.circle(100.0, 1000)).size == 500 }
