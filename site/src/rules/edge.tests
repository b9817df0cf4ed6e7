test "a circle faces outward, and bends by one over its radius" {
  nodes = circle(50.0, 100)
  for i, shape in shapes(nodes) {
    expect distance(shape.outward * 50.0, nodes[i].at) < 0.001
    expect shape.bend.is_near(0.02, 0.0001)
    expect shape.span.is_near(3.141, 0.001)
  }

  expect radius(nodes).is_near(50.0, 0.05)
}

test "distances from a wound are measured both ways round" {
  var nodes = circle(10.0, 6)
  expect distances_from_wounds(nodes).all(found => not found.is_finite())
  nodes[1].health = :burned
  expect distances_from_wounds(nodes).map(found => found.round())
    == [10.0, 0.0, 10.0, 20.0, 30.0, 20.0]
}

test "a stretch is dead only between two dead nodes" {
  var nodes = circle(10.0, 4)
  nodes[3].health = :burned
  nodes[0].health = :burned
  expect List.filled_by(4, i => stretch_health(nodes, i)) == [:living, :living, :living, :burned]
}
