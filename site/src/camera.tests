import ./rules/specimens { aged, grow_for }

const stage = Area { center: point(500.0, 300.0), size: point(600.0, 400.0) }

test "the camera keeps a lopsided trunk on the stage, and fills most of it" {
  var grown = aged(1, 10)
  var camera = Camera.framing(grown.nodes, stage)
  grown.push(point(0.0, -1.0))
  grow_for(edit grown, 80)
  camera.follow(grown.nodes, stage, 5.0)
  heights = grown.nodes.map(node => camera.to_screen(node.at).y)
  expect 100.0 < (heights.min() else 0.0) < 160.0
  expect 440.0 < (heights.max() else 0.0) < 500.0
}

test "a touch lands on the place that's drawn under it" (x: i8, y: i8) {
  camera = Camera.framing(aged(1, 10).nodes, stage)
  at = point(F64(x), F64(y))
  expect plane.distance(camera.to_face(camera.to_screen(at)), at) < 0.0001
}
