// What one finger does to the trunk. It keeps the tool that it came down with.
import ./camera { Camera }
import ./exhibit { Exhibit }
import ./rules/edge
import ./rules/fence_post
import ./rules/plane { Point }
import ./tools { Tool }

// However small a post looks, a finger holds it from this many pixels off its center.
const grip_reach = 24.0

// A finger that holds a post has to lift this many pixels from where it came down to pull it.
const pull_length = 48.0

// A finger is on the glass and not on the wood, which may move under it.
pub data Finger { tool: Tool, pixel: Point, grip: Grip? }

// The post that a finger came down on, and the pixel where it did. `post` is none once someone else
// has pulled it, since another may then stand in the very same place.
pub data Grip { post: Point?, start: Point }

pub fn Finger.new(tool: Tool, posts: [Point], eye: Camera, pixel: Point) -> Finger {
  Finger { tool, pixel, grip: if tool == :post { grip_at(posts, eye, pixel) } else { none } }
}

fn grip_at(posts: [Point], eye: Camera, pixel: Point) -> Grip? {
  post = try posts.min_by(one => plane.distance(eye.to_screen(one), pixel))
  reach = max(fence_post.post_radius * eye.scale(), grip_reach)
  if plane.distance(eye.to_screen(post), pixel) <= reach {
    Grip { post, start: pixel }
  } else {
    none
  }
}

pub fn Finger.slide(edit self, edit shown: Exhibit, eye: Camera, pixel: Point) {
  (from, at) = (eye.to_face(@pixel), eye.to_face(pixel))
  radius = edge.radius(shown.tree.nodes)
  shown.hold_time()
  match @tool {
    :fire => if not is_near_pith(shown.tree.nodes, at) { shown.scorch(at) }
    :lean => if at != from {
      shown.push(shown.tree.lean + (at - from) / (radius + 30.0) * 1.5)
    }
    :core | :post | :look => {}
  }

  @pixel = pixel
}

// Here the smallest slip would carry a flame all the way round. A lopsided trunk's bark may be just
// as near, and that has to burn.
fn is_near_pith(nodes: [edge.Node], at: Point) -> Bool {
  at.length() <= edge.radius(nodes) / 3.0
    and nodes.all(node => at.length() <= plane.distance(at, node.at))
}

// Pulling a post is left to the hands, since other fingers may hold it too.
pub fn Finger.lift(self, edit shown: Exhibit, eye: Camera) {
  match @tool {
    :core => shown.pull_core(eye.to_face(@pixel))
    :post if @grip is none => shown.press_post(eye.to_face(@pixel))
    else => {}
  }
}

// The post that this finger would pull if it were lifted now.
pub fn Finger.pulled_post(self) -> Point? {
  if @tool != :post { return none }
  grip = try @grip
  if plane.distance(grip.start, @pixel) >= pull_length { grip.post } else { none }
}

pub fn Finger.lose_post(edit self, post: Point) {
  if edit @grip is some(grip) and grip.post == post { grip.post = none }
}
