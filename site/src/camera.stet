// Which part of the sawn face is on the screen. The camera backs away as the trunk grows.
import ./rules/edge { Node }
import ./rules/plane { Point, point }

// However small the sapling, the stage shows at least this many millimeters.
const narrowest_view = 150.0

// The most pixels for a millimeter, which is enough to see the wood's cells.
const closest_scale = 40.0

// A rectangle of the window, in CSS pixels.
pub data Area { center: Point, size: Point }

// `center` is the place on the face that's in the middle of the stage, and `fit` is the pixels for
// each millimeter at which the whole trunk shows. `zoom` and `pan` are what a visitor has added to
// those, and `span` is the size of the trunk with its margin.
pub type Camera {
  stage: Area,
  center: Point,
  fit: F64,
  span: Point,
  zoom: F64 = 1.0,
  pan: Point = plane.zero,
}

pub fn Camera.framing(nodes: [Node], stage: Area) -> Camera {
  var low = plane.pith, high = plane.pith
  for node in nodes {
    (low, high) = (low.min(node.at - node.bark), high.max(node.at + node.bark))
  }

  view = ((high - low) * 1.1 + 50.0).max(point(narrowest_view, narrowest_view))
  fit = max(min(stage.size.x / view.x, stage.size.y / view.y), 0.01)
  Camera { stage, center: low.mix(high, 0.5), fit, span: view }
}

// Eases toward the camera that frames the trunk.
pub fn Camera.follow(edit self, nodes: [Node], stage: Area, seconds: F64) {
  wanted = Camera.framing(nodes, stage)
  share = 1.0 - (seconds * -2.0).exp()
  @stage = Area { center: @stage.center.mix(stage.center, share), size: stage.size }
  @center = @center.mix(wanted.center, share)
  @span = wanted.span
  @fit *= (wanted.fit / @fit).pow(share)
}

pub fn Camera.scale(self) -> F64 { @fit * @zoom }

pub fn Camera.to_screen(self, at: Point) -> Point {
  @stage.center + (at - @center - @pan) * @scale()
}

pub fn Camera.to_face(self, pixel: Point) -> Point {
  @center + @pan + (pixel - @stage.center) / @scale()
}

pub fn Camera.can_zoom_in(self) -> Bool { @scale() < closest_scale * 0.99 }
pub fn Camera.is_zoomed(self) -> Bool { @zoom > 1.0 }

// Magnifies the face, and moves what was under one pixel to another. The less it's magnified the
// less it can be moved, so the trunk is never lost, and is centered again at the end.
pub fn Camera.pinch(edit self, from: Point, to: Point, factor: F64) {
  held = @to_face(from)
  @zoom = max(min(@zoom * factor, closest_scale / @fit), 1.0)
  leash = @span * (0.5 - 0.5 / @zoom)
  @pan = (@pan + held - @to_face(to)).min(leash).max(leash * -1.0)
}

pub fn Camera.zoom_by(edit self, factor: F64) { @pinch(@stage.center, @stage.center, factor) }
