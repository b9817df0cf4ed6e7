// The shape of a fence post, which is a circle around the point that stands for it.
import ./plane { Point, Segment, distance }

pub const post_radius = 30.0

// How far a line from the origin has gone when it enters a post, and when it leaves it.
pub fn through_post(heading: Point, center: Point) -> (F64, F64)? {
  overlap = post_radius.powi(2) - center.cross(heading).powi(2)
  if overlap <= 0.0 { return none }
  (center.dot(heading) - overlap.sqrt(), center.dot(heading) + overlap.sqrt())
}

// Wood can't grow into a post, so a node's path ends where it meets one.
pub fn held_back(path: Segment, posts: [Point]) -> Point {
  heading = (path.to - path.from).normalize() else return path.to
  var length = path.length()
  for post in posts {
    (enters, leaves) = through_post(heading, post - path.from) else continue
    if leaves > 0.0 { length = min(length, max(enters, 0.0)) }
  }

  path.from + heading * length
}

pub spec fn are_overlapping(post: Point, other: Point) -> Bool {
  distance(post, other) < post_radius + post_radius
}

pub spec fn are_apart(posts: [Point]) -> Bool {
  every later in 0..posts.size {
    every earlier in 0..later { not are_overlapping(posts[earlier], posts[later]) }
  }
}
