// Which part of the sawn face is on the screen. The camera backs away as the trunk grows.
import ./rules/edge { Node }
import ./rules/plane { Point, point }

// However small the sapling, the stage shows at least this many millimeters.
const narrowest_view = 150.0

// A rectangle of the window, in CSS pixels.
pub data Area { center: Point, size: Point }

// `center` is the place on the face that's in the middle of the stage, and `fit` is the pixels for
// each millimeter at which the whole trunk shows.
pub type Camera { stage: Area, center: Point, fit: F64 }

pub fn Camera.framing(nodes: [Node], stage: Area) -> Camera {
  var low = plane.pith, high = plane.pith
  for node in nodes {
    (low, high) = (low.min(node.at - node.bark), high.max(node.at + node.bark))
  }

  view = ((high - low) * 1.1 + 50.0).max(point(narrowest_view, narrowest_view))
  fit = max(min(stage.size.x / view.x, stage.size.y / view.y), 0.01)
  Camera { stage, center: low.mix(high, 0.5), fit }
}

// Eases toward the camera that frames the trunk.
pub fn Camera.follow(edit self, nodes: [Node], stage: Area, seconds: F64) {
  wanted = Camera.framing(nodes, stage)
  share = 1.0 - (seconds * -2.0).exp()
  @stage = Area { center: @stage.center.mix(stage.center, share), size: stage.size }
  @center = @center.mix(wanted.center, share)
  @fit *= (wanted.fit / @fit).pow(share)
}

pub fn Camera.scale(self) -> F64 { @fit }

pub fn Camera.to_screen(self, at: Point) -> Point { @stage.center + (at - @center) * @scale() }

pub fn Camera.to_face(self, pixel: Point) -> Point { @center + (pixel - @stage.center) / @scale() }
