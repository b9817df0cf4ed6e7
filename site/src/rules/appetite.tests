const fair = Season { seed: 1, age: 50, rain: 50, lean: plane.zero }

fn appetites(nodes: [Node], season: Season) -> List<F64> {
  bids(nodes, edge.shapes(nodes), season).map(bid => F64(bid.appetite))
}

test "the side that the tree leans toward asks for more, and the far side for less" {
  nodes = edge.circle(100.0, 120)
  upright = appetites(nodes, fair)
  leaning = appetites(nodes, Season { ..fair, lean: plane.point(1.0, 0.0) })
  expect (leaning[0] / upright[0]).is_near(1.8, 0.01)
  expect (leaning[30] / upright[30]).is_near(1.0, 0.01)
  expect (leaning[60] / upright[60]).is_near(0.2, 0.01)
}

test "only a hard drought starves part of the edge" (seed: u16) {
  nodes = edge.circle(100.0, 120)
  expect 0 < appetites(nodes, Season { ..fair, seed, rain: 0 }).count(asked => asked == 0.0) < 60
  expect appetites(nodes, Season { ..fair, seed, rain: 18 }).all(asked => asked > 0.0)
}

test "growth slows at a wound's margin, and swells behind it" {
  var nodes = edge.circle(100.0, 300)
  whole = appetites(nodes, fair)
  nodes[0].health = :burned
  wounded = appetites(nodes, fair)
  expect wounded[1] < whole[1] * 0.5
  expect wounded[8] > whole[8] * 1.3
}
