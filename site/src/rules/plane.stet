// Geometry on the sawn face. Lengths are in millimeters, from the pith, and y runs down the screen.
import vectors

pub type Point = vectors.Vec2<F64>

pub const pith = point(0.0, 0.0)

// For a Point that isn't a place on the face, such as a size, a shift, a lean or a pixel.
pub const zero = point(0.0, 0.0)

pub fn point(x: F64, y: F64) -> Point { vectors.vec2(x, y) }

pub fn heading(angle: F64) -> Point { point(angle.cos(), angle.sin()) }

pub fn distance(a: Point, b: Point) -> F64 { (a - b).length_squared().sqrt() }

// The same direction, shortened if it's longer than `most`.
pub fn limited(vector: Point, most: F64) -> Point {
  length = vector.length()
  if length > most { vector * (most / length) } else { vector }
}

// Eases from 0 to 1 as x goes from `from` to `to`.
pub fn ease(from: F64, to: F64, x: F64) -> F64 {
  t = ((x - from) / (to - from)).clamp(0.0, 1.0)
  t * t * (3.0 - 2.0 * t)
}

pub data Segment { from: Point, to: Point }

pub fn Segment.length(self) -> F64 { distance(@from, @to) }

pub fn Segment.distance_to(self, at: Point) -> F64 {
  run = @to - @from
  along = (at - @from).dot(run) / max(run.length_squared(), 1e-20)
  distance(at, @from + run * along.clamp(0.0, 1.0))
}

// How far along this segment the other one crosses it, from 0 to 1.
pub fn Segment.crossing(self, other: Segment) -> F64? {
  (mine, theirs, between) = (@to - @from, other.to - other.from, other.from - @from)
  slant = mine.cross(theirs)

  // Two parts of one line are seldom exactly parallel, once they've been rounded.
  if slant.abs() < 1e-10 { return none }
  (along_mine, along_theirs) = (between.cross(theirs) / slant, between.cross(mine) / slant)
  if 0.0 <= along_mine <= 1.0 and 0.0 <= along_theirs <= 1.0 { along_mine } else { none }
}
