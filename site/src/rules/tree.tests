import ./plane { point }
import ./specimens { aged, grow_for, reach }

test "a tree gets one ring a year until its life is over" {
  var grown = aged(1, 299)
  expect grown.age() == 299 and grown.is_growing()
  grow_for(edit grown, 5)
  expect grown.age() == 300 and not grown.is_growing()
  expect 650.0 < edge.radius(grown.nodes) < 800.0
}

test "rain makes wide rings, and drought narrow ones" {
  var wet = aged(1, 20), dry = aged(1, 20)
  before = edge.radius(wet.nodes)
  grow_for(edit wet, 5, rain: 100)
  grow_for(edit dry, 5, rain: 0)
  expect 30.0 < edge.radius(wet.nodes) - before < 38.0
  expect 1.5 < edge.radius(dry.nodes) - before < 2.0
}

test "a leaning tree thickens on its lower side, and rights itself" {
  var leaning = aged(1, 20)
  leaning.push(point(0.0, 3.0))
  expect leaning.lean == point(0.0, 1.0)
  grow_for(edit leaning, 30)
  expect reach(leaning, point(0.0, 1.0)) > reach(leaning, point(0.0, -1.0)) + 80.0
  expect 0.4 < leaning.lean.y < 0.5
}
