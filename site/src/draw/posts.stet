// Fence posts, sawn through at the same height as the trunk, and the wire that leads away from
// them.
import gpu
import graphics as g
import shading { Quad, Rgba, Vec2, abs, fract, noise, rgb, sin, smoothstep, vec2 }
import ../rules/fence_post { post_radius }
import ../rules/plane { Point }
import ../rules/tree { Tree }
import ./lens { Lens }
import ./wood

pub const fence_gray = rgb(0.3, 0.31, 0.32)

const wire_length = 4000
const barb_spacing = 70

pub data Post { at: Vec2, opacity: F32 }

// A post that a finger still holds is shown faintly, where it would come to rest.
pub fn all(grown: Tree, held: [Point]) -> gpu.Buffer<Post> {
  promised = held.filter_map(toward => grown.place_for_post(toward))
  gpu.Buffer.of(
    grown.posts.map(at => Post { at: at.to_f32(), opacity: 1 })
      + promised.map(at => Post { at: at.to_f32(), opacity: 0.45 })
  )
}

// The wires run lower than the cut, so they go under the wood that grows around them.
pub fn draw_wires(edit pass: g.RenderPass, posts: gpu.Buffer<Post>, lens: Lens) {
  pass.draw_quads(
    posts,
    :alpha,
    post => Quad.stroke(post.at, post.at + post.wire_heading() * wire_length, 10),
    (pixel, post) => post.wire_color(pixel.position_2d() - post.at, lens),
  )
}

pub fn draw(edit pass: g.RenderPass, posts: gpu.Buffer<Post>, lens: Lens) {
  pass.draw_quads(
    posts,
    :alpha,
    post => Quad.square(post.at, post_radius + lens.pixel),
    (pixel, post) => post.face_color(pixel.position_2d() - post.at, lens),
  )
}

// The ground shows wherever a post was pulled, except where wood is then drawn over it.
pub fn draw_holes(edit pass: g.RenderPass, grown: Tree, floor: g.Texture, lens: Lens) {
  pass.draw_quads(
    gpu.Buffer.of(grown.holes.map(at => at.to_f32())),
    :alpha,
    at => Quad.square(at, post_radius),
    (pixel, at) => pixel.sample(floor, (pixel.position_2d() - lens.view.top_left) / lens.view.size)
      .rgb()
      .with_alpha(lens.coverage(post_radius - (pixel.position_2d() - at).length())),
  )
}

// A post that was set after `grown`, and then swallowed, would otherwise leave a gap in the ghost.
pub fn draw_ghosts(edit pass: g.RenderPass, present: Tree, grown: Tree) {
  swallowed = present.posts.filter(at => not grown.posts.has(at) and present.has_swallowed(at))
  pass.draw_quads(
    gpu.Buffer.of(swallowed.map(at => at.to_f32())),
    :alpha,
    at => Quad.square(at, post_radius),
    (pixel, at) => if (pixel.position_2d() - at).length() < post_radius {
      wood.ghost_color(2, 4, 4)
    } else {
      none
    },
  )
}

fn Post.wire_heading(self) -> Vec2 { @at.normalize_or_zero().rotate(shading.direction(0.45)) }

// Two twisted strands, with a barb across them every so often.
fn Post.wire_color(self, offset: Vec2, lens: Lens) -> Rgba {
  (along, across) = (offset.dot(@wire_heading()), offset.cross(@wire_heading()))
  twist = sin(along * 0.16) * 1.3
  from_barb = (fract(along / barb_spacing) - 0.5) * barb_spacing
  barb = lens.line(abs(from_barb) - abs(across) * 0.6, 2.2 * smoothstep(9, 2, abs(across)))
  strands = lens.line(abs(across) - abs(twist), 1.8)
  steel = fence_gray.mix(rgb(0.22, 0.08, 0.03), noise(vec2(along * 0.05, 0)))
  (steel * (1 + twist * across * 0.2)).with_alpha(max(strands, barb) * @opacity)
}

// Weathered cedar, with its own rings and a few drying cracks.
fn Post.face_color(self, offset: Vec2, lens: Lens) -> Rgba {
  from_heart = offset - vec2(4, -3).rotate(@at.normalize_or_zero())
  bearing = from_heart.normalize_or_zero() + @at * 0.01
  rings = sin(from_heart.length() * 1.3 + noise(bearing * 2) * 3) * smoothstep(2.6, 1, lens.pixel)
  crack = smoothstep(0.82, 0.92, noise(bearing * 9) * smoothstep(0, 22, from_heart.length()))
  rim = lens.coverage(offset.length() - post_radius + 2.2)
  cedar = fence_gray * (1 + rings * 0.3 + lens.speckle(offset, 1) * 0.4)
  (cedar * (1 - max(crack, rim) * 0.9)).with_alpha(
    lens.coverage(post_radius - offset.length()) * @opacity
  )
}
