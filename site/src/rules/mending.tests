import random
import ./edge { Health }
import ./plane { point }
import ./specimens { crosses_itself }

fn chain(corners: [(F64, F64)]) -> List<Node> {
  corners.map(((x, y)) => Node { at: point(x, y), was: point(x, y) })
}

fn corners_of(nodes: [Node]) -> List<(F64, F64)> {
  nodes.map(node => (node.at.x.round_to(4), node.at.y.round_to(4)))
}

// A square whose right side crosses itself at (8, 0).
fn crossed_lips() -> List<Node> {
  chain([
    (-20.0, -10.0), (10.0, -10.0), (12.0, -4.0), (4.0, 4.0), (4.0, -4.0), (12.0, 4.0), (10.0, 10.0),
    (-10.0, 10.0),
  ])
}

test "an edge that doesn't cross itself keeps all of its nodes" {
  mended = untangled(edge.circle(80.0, 120))
  expect mended.nodes.size == 120 and mended.seams.is_empty()
}

test "two lips that have crossed are joined, and leave a seam" {
  mended = untangled(crossed_lips())
  expect crosses_itself(crossed_lips()) and not crosses_itself(mended.nodes)
  expect corners_of(mended.nodes[2..5]) == [(12.0, -4.0), (8.0, 0.0), (12.0, 4.0)]
  expect mended.nodes.size == 7 and mended.nodes.all(node => node.is_living())
  expect mended.seams.map(line => (line.from.x, line.to)) == [(4.0, point(8.0, 0.0))]
}

fn scribble(seed: u16) -> List<Node> {
  var dice = random.new(seed), nodes = edge.circle(100.0, 200)
  for edit node in nodes { node.at += point(dice.float(), dice.float()) * 12.0 }
  nodes
}

test "an edge that's far more tangled than any tree's comes out as one loop" (seed: u16) {
  expect crosses_itself(scribble(seed)) and not crosses_itself(untangled(scribble(seed)).nodes)
}

test "so does one in which three stretches cross almost at one point" {
  expect not crosses_itself(untangled(scribble(each(25223, 44943))).nodes)
}

test "where a lip lands on dead wood, the rest of that wood stays dead" {
  dead = each(2, 4)
  var nodes = crossed_lips()
  nodes[dead].health = :burned
  nodes[dead + 1].health = :burned
  mended = untangled(nodes).nodes
  expect corners_of(mended)[3] == (8.0, 0.0) and mended[3].health == :burned
}

// Edges that trees once grew, kept to the last digit so that no change to growth can untangle them.
const tangles = embed "tangles/"

fn tangle(name: Str) -> List<Node> {
  (_, bytes) = tangles.first_where(((file, _)) => file == "{name}.txt") else panic("no such tangle")
  bytes.utf8_lossy().lines()[1..].map(line => node_from(line) else panic("it isn't a node"))
}

fn node_from(line: Str) -> Node? {
  [x, y, health] = line.split_text(" ") else return none
  at = point(try x.to_float(), try y.to_float())
  Node { at, was: at, health: try health_from(health) }
}

// Untangling doesn't care which post it was.
table health_from(word: Str) -> Health? {
  "living"  => :living
  "burned"  => :burned
  "crushed" => :crushed(plane.pith)
  else      => none
}

fn expect_to_untangle(name: Str) {
  var nodes = tangle(name)
  expect crosses_itself(nodes) and not specimens.dead_stretches(nodes).is_empty()

  // The second time is for next year's walk, if a drought leaves the edge where it is.
  for _ in 0..2 {
    mended = untangled(nodes).nodes
    expect not crosses_itself(mended)
    specimens.expect_no_dead_wood_uncovered(nodes, mended)

    // The loop that's kept is the outside, and passes through no place twice.
    outline = mended.map(node => node.at)
    expect nodes.all(node => {
      specimens.encloses(outline, node.at) or specimens.is_on_edge(mended, node.at)
    })

    expect outline.all(at => outline.count(other => other == at) == 1)
    nodes = mended
  }
}

test "a seedling whose last living tip twists isn't mistaken for that tip" {
  expect_to_untangle("tip")
}

test "a twisted lip that dips into dead wood doesn't uncover it" {
  expect_to_untangle(each("lip_9", "lip_33"))
}

test "nor does a lip that's squeezed through a crevice beside a post" {
  expect_to_untangle(each("crevice_17", "crevice_18"))
}

test "a twist that stands still through a drought doesn't lead the walk astray" {
  expect_to_untangle(each("twist_14", "twist_15"))
}

test "long stretches are split, unless they're dead" {
  var nodes = edge.circle(200.0, 100)
  expect respaced(nodes).size == 200
  for i in 10..21 { nodes[i].health = :burned }
  expect respaced(nodes).size == 190
}

test "crowded nodes are dropped" { expect respaced(edge.circle(100.0, 1000)).size == 500 }
