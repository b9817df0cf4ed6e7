// What every shader needs to know about the frame.
import shading { Camera2d, Vec2, noise, saturate, vec2 }

// `view` is the part of the face that the window shows, and `pixel` is the width of one of the
// screen's pixels. Both are in millimeters, except for the lens that is called `screen`, whose
// units are CSS pixels.
pub data Lens { view: Camera2d, pixel: F32, time: F32 }

// How much of a pixel a shape covers, given how far inside the shape the pixel's center is.
pub fn Lens.coverage(self, inside: F32) -> F32 { saturate(inside / @pixel + 0.5) }

// How much of a pixel a line covers. One that's thinner than a pixel is faint, and not broken.
pub fn Lens.line(self, off_center: F32, width: F32) -> F32 {
  @coverage(width / 2 - off_center) - @coverage(-width / 2 - off_center)
}

// How much of a pixel a box with round corners covers, given the pixel's offset from its center.
pub fn Lens.rounded_box(self, offset: Vec2, size: Vec2, rounding: F32) -> F32 {
  @coverage(rounding - (offset.abs() - size / 2 + rounding).max(Vec2.zero()).length())
}

// The way to a point from the nearest place on a line that has ends.
pub fn offset_from_line(at: Vec2, from: Vec2, to: Vec2) -> Vec2 {
  at - from.mix(to, saturate((at - from).dot(to - from) / max((to - from).length_squared(), 1e-9)))
}

// Noise around 0, with bumps `size` apart. It fades out as they get too small to see.
pub fn Lens.speckle(self, at: Vec2, size: F32) -> F32 {
  (noise(at.rotate(vec2(0.8, 0.6)) / size) - 0.5) * saturate(size / @pixel - 0.8)
}

// A number from 0 to 1 that looks random, and is quick to work out on a GPU.
pub fn scatter(x: F32) -> F32 {
  folded = shading.fract(x * 0.1031 + 0.37)
  mixed = folded * (folded + 33.33)
  shading.fract(mixed * mixed * 2)
}
