import ./rules/specimens { aged, grow_for }

const stage = Area { center: point(500.0, 300.0), size: point(600.0, 400.0) }

test "the camera keeps a lopsided trunk on the stage, and fills most of it" {
  var grown = aged(1, 10)
  var camera = Camera.framing(grown.nodes, stage)
  grown.push(point(0.0, -1.0))
  grow_for(edit grown, 80)
  camera.follow(grown.nodes, stage, 5.0)
  heights = grown.nodes.map(node => camera.to_screen(node.at).y)
  expect 100.0 < (heights.min() else 0.0) < 160.0
  expect 440.0 < (heights.max() else 0.0) < 500.0
}

test "a touch lands on the place that's drawn under it" (x: i8, y: i8) {
  camera = Camera.framing(aged(1, 10).nodes, stage)
  at = point(F64(x), F64(y))
  expect plane.distance(camera.to_face(camera.to_screen(at)), at) < 0.0001
}

test "a pinch keeps its place under the fingers" {
  var camera = Camera.framing(aged(1, 40).nodes, stage)
  held = camera.to_face(point(560.0, 340.0))
  camera.pinch(point(560.0, 340.0), point(520.0, 350.0), 3.0)
  expect plane.distance(camera.to_screen(held), point(520.0, 350.0)) < 0.001
}

test "the trunk can't be dragged away, and zooming out shows all of it again" {
  start = Camera.framing(aged(1, 40).nodes, stage)
  var camera = copy start
  camera.pinch(stage.center, point(90_000.0, 300.0), 1000.0)
  expect camera.scale().is_near(40.0, 0.001) and camera.to_face(stage.center).length() < 250.0
  camera.zoom_by(0.0)
  expect camera == start
}
