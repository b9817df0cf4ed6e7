// The bark, the thin living layer under it, and the side of the stump below.
import gpu
import graphics as g
import math { tau }
import shading { Quad, Rgba, Vec2, Vec3, Vertex, abs, floor, fract, noise, rgb, smoothstep, vec2 }
import ../rules/edge { Node }
import ../rules/plane { Point }
import ./lens { Lens, scatter }
import ./wood

const plates_around = 46
const cambium = rgb(0.42, 0.62, 0.1)

// A node of the edge. `rind` reaches from the wood to the outside of the bark.
data Rim { at: Vec2, rind: Vec2 }
data Stave { first: Rim, second: Rim }

// `foot` is where the stump meets the ground, as seen from the cut. It shifts as the tree leans.
pub type Stump {
  staves: gpu.Buffer<Stave>,
  shade: gpu.Buffer<Vec2>,
  foot: Vec2,
  pub readonly radius: F32,
}

pub fn Stump.new(nodes: [Node], ripeness: F64, lean: Point) -> Stump {
  shapes = edge.shapes(nodes)
  rims = List.filled_by(nodes.size, i => Rim {
    at: nodes[i].was.mix(nodes[i].at, ripeness).to_f32(),
    rind: (shapes[i].outward * nodes[i].bark).to_f32(),
  })

  staves =
    List.filled_by(rims.size, i => Stave { first: rims[i], second: rims[edge.next(i, rims.size)] })
  shade = List.filled_by(20, k => rim_toward(rims, shading.direction(F32(k) * tau / 20)))
  radius = math.sum_of(shade, at => at.length()) / 20
  foot = (vec2(0.02, 0.08) - lean.to_f32() * 0.42) * radius
  Stump { staves: gpu.Buffer.of(staves), shade: gpu.Buffer.of(shade), foot, radius }
}

// The place on the edge that's most nearly in this direction from the pith.
fn rim_toward(rims: [Rim], toward: Vec2) -> Vec2 {
  rims.max_by(rim => rim.at.dot(toward) - rim.at.cross(toward).abs())?.at else toward
}

pub fn Stump.draw_shadow(self, edit pass: g.RenderPass) {
  (foot, radius) = (@foot, @radius)
  pass.draw_quads(
    @shade,
    :alpha,
    at => Quad.square(at + foot + vec2(0.05, 0.06) * radius, radius * 0.42),
    (pixel, _) => shading.black.with_alpha(0.62 * smoothstep(0.5, 0, (pixel.uv - 0.5).length())),
  )
}

// Darkness under the whole face, which shows through any pocket that the lips have left.
pub fn Stump.draw_darkness(self, edit pass: g.RenderPass, square: g.Mesh<Vec2>, lens: Lens) {
  pass.draw_triangles(
    square,
    @staves,
    wood.flat,
    (corner, stave) => Vertex { clip_position: lens.view.project(stave.rim(corner).at * corner.y) },
    (_, _) => rgb(0.006, 0.004, 0.003).opaque(),
  )
}

pub fn Stump.draw_side(self, edit pass: g.RenderPass, square: g.Mesh<Vec2>, lens: Lens) {
  foot = @foot
  pass.draw_triangles(
    square,
    @staves,
    wood.flat,
    (corner, stave) => stave.rim(corner).vertex(0.7, foot * corner.y, corner.y, lens),
    (pixel, _) => side_color(pixel),
  )
}

// The bark starts a little way under the wood, so that no crack shows between them.
pub fn Stump.draw_bark(self, edit pass: g.RenderPass, square: g.Mesh<Vec2>, lens: Lens) {
  pass.draw_triangles(
    square,
    @staves,
    wood.flat,
    (corner, stave) => stave.rim(corner)
      .vertex(corner.y * 1.2 - 0.2, Vec2.zero(), corner.y * 1.2 - 0.2, lens),
    (pixel, _) => face_color(pixel, lens),
  )
}

fn Stave.rim(self, corner: Vec2) -> Rim {
  if corner.x < 0.5 { @first } else { @second }
}

// The vertex's `normal` is its bearing from the pith, which is what the plates of bark go by.
fn Rim.vertex(self, outward: F32, shift: Vec2, across: F32, lens: Lens) -> Vertex {
  at = @at + @rind * outward + shift
  Vertex {
    clip_position: lens.view.project(at),
    uv: vec2(@rind.length(), across),
    normal: Vec3.of(@at.normalize_or_zero(), 0),
    position: Vec3.of(at, 0),
  }
}

// Counts plates around the trunk, so that it's a whole number at each furrow.
fn plate_at(bearing: Vec2, wander: F32) -> F32 {
  even = bearing.y.atan2(bearing.x) / tau * plates_around
  uneven = noise(bearing * 5.5 + 9) * 1.7 + noise(bearing * 22 + vec2(wander, 40)) * 0.3
  shading.modulo(even + uneven, plates_around)
}

fn face_color(pixel: g.Fragment, lens: Lens) -> Rgba {
  (thickness, out, bearing) = (pixel.uv.x, pixel.uv.y, pixel.normal.xy())
  sawn_color(pixel.position.xy(), thickness, out, bearing, plate_at(bearing, out * 3), lens)
}

// Sawn bark is a stack of corky flakes, split into plates as the trunk swells beneath it. `out`
// goes from 0 at the wood to 1, and the plate ends a little short of that.
pub fn sawn_color(
  at: Vec2,
  thickness: F32,
  out: F32,
  bearing: Vec2,
  plate: F32,
  lens: Lens,
) -> Rgba {
  furrow = abs(fract(plate) * 2 - 1).powi(5)
  flakes =
    out * 7 + noise(bearing * 28 + vec2(0, out * 2)) * 1.6 + furrow + scatter(floor(plate)) * 5
  top = 0.72 + scatter(floor(plate) + 50) * 0.18 + noise(bearing * 55) * 0.09 - furrow * 0.45

  cork = rgb(0.07, 0.025, 0.012)
    .mix(rgb(0.24, 0.085, 0.032), fract(flakes) * 0.6 + scatter(floor(flakes)) * 0.4)
  weathered =
    cork.mix(rgb(0.11, 0.085, 0.065), smoothstep(top - 0.14, top, out)) * (1 - furrow * 0.7)
  bark = rgb(0.2, 0.07, 0.025).mix(weathered, smoothstep(0.12, 0.22, out))
  life = lens.coverage(min(lens.pixel * 1.2 + 0.35, thickness * 0.4) - out * thickness)
  (bark * (1 + lens.speckle(at, 1.1) * 0.6)).mix(cambium, life)
    .with_alpha(lens.coverage((top - out) * thickness))
}

fn side_color(pixel: g.Fragment) -> Rgba {
  (down, bearing) = (pixel.uv.y, pixel.normal.xy())
  furrow = abs(fract(plate_at(bearing, 2 + down * 3)) * 2 - 1).powi(3)
  scales = 0.5 + noise(bearing * 50 + vec2(down * 5, 0))
  has_bark = smoothstep(0, 2, pixel.uv.x)
  lit = rgb(0.012, 0.01, 0.01).mix(rgb(0.085, 0.036, 0.017), has_bark) * scales
    * (1 - furrow * 0.85)
  (lit * (1 - down * 0.7)).with_alpha(smoothstep(1, 0.85, down))
}
