import ./plane { point }
import ./specimens { aged, grow_for, reach }

test "a tree gets one ring a year until its life is over" {
  var grown = aged(1, 299)
  expect grown.age() == 299 and grown.is_growing()
  grow_for(edit grown, 5)
  expect grown.age() == 300 and not grown.is_growing()
  expect 650.0 < edge.radius(grown.nodes) < 800.0
}

test "rain makes wide rings, and drought narrow ones" {
  var wet = aged(1, 20), dry = aged(1, 20)
  before = edge.radius(wet.nodes)
  grow_for(edit wet, 5, rain: 100)
  grow_for(edit dry, 5, rain: 0)
  expect 30.0 < edge.radius(wet.nodes) - before < 38.0
  expect 1.5 < edge.radius(dry.nodes) - before < 2.0
}

test "a leaning tree thickens on its lower side, and rights itself" {
  var leaning = aged(1, 20)
  leaning.push(point(0.0, 3.0))
  expect leaning.lean == point(0.0, 1.0)
  grow_for(edit leaning, 30)
  expect reach(leaning, point(0.0, 1.0)) > reach(leaning, point(0.0, -1.0)) + 80.0
  expect 0.4 < leaning.lean.y < 0.5
}

test "fire kills the side that it's held to, and no other" {
  var burned = aged(1, 30)
  burned.scorch(point(0.0, -500.0))
  burned.scorch(point(10.0, -500.0))
  dead = burned.nodes.filter(node => not node.is_living())
  expect dead.size > 10 and dead.all(node => node.at.y < -2.0 * node.at.x.abs())
  expect burned.scars.size == dead.size - 1
  expect burned.events == [Event { year: 29, happening: :fire }]
}

test "a fire scar stays open for years, while lips curl over it and then meet" {
  var burned = aged(u16(each(1..6)), 30)
  burned.scorch(point(1.0, 0.0))
  grow_for(edit burned, 10)
  expect edge.wound_count(burned.nodes) == 1

  // Under a curl, the edge faces back toward the pith.
  shapes = edge.shapes(burned.nodes)
  expect List
    .filled_by(shapes.size, i => shapes[i].outward.dot(burned.nodes[i].at))
    .any(facing => facing < 0.0)

  grow_for(edit burned, 40)
  expect burned.nodes.all(node => node.is_living())
  expect burned.events.map(event => event.happening) == [:fire, :healed]
}

test "a tree that's burned all the way round dies" {
  var burned = aged(1, 30)
  for step in 0..13 { burned.scorch(plane.heading(F64(step) * 0.5)) }
  grow_for(edit burned, 3)
  expect not burned.is_alive() and burned.age() == 30
}
