// The rings. Each goes to the GPU once, as a band of patches between neighboring grains.
import gpu
import graphics as g
import shading { Rgb, Vec2, Vertex, abs, floor, fract, mix, rgb, saturate, smoothstep, vec2, vec4 }
import ../rules/edge
import ../rules/fence_post { post_radius }
import ../rules/plane
import ../rules/ring { Grain, Ring }
import ../rules/weather
import ./lens { Lens, scatter }

pub const pith_brown = rgb(0.14, 0.05, 0.02)

const sapwood = rgb(0.9, 0.66, 0.33)
const heartwood = rgb(0.66, 0.28, 0.08)
const pitch = rgb(0.6, 0.21, 0.025)
const compression_wood = rgb(0.46, 0.13, 0.04)
const ghost = rgb(0.85, 0.82, 0.72)
const ghost_opacity = 0.11
const far_away = vec2(100_000, 0)

// Summer's wood is spring's, darkened by this much.
const latewood_tint = rgb(0.27, 0.15, 0.1)

data Fiber { inner: Vec2, outer: Vec2, strain: F32, resin: F32 }

// `post` is the nearest that stood when the ring was laid, and the patch has no wood in it.
data Patch { first: Fiber, second: Fiber, seed: F32, post: Vec2 }

pub type Band { patches: gpu.Buffer<Patch>, tone: Rgb }

pub fn Band.new(laid: Ring, year: Int) -> Band {
  var patches = List<Patch>()
  for i, grain in laid.grains {
    neighbor = laid.grains[edge.next(i, laid.grains.size)]
    if grain.wood == 0 and neighbor.wood == 0 { continue }
    middle = grain.outer.mix(neighbor.outer, 0.5)
    patches.push(Patch {
      first: fiber(grain),
      second: fiber(neighbor),
      seed: shading.random(grain.seed),
      post: laid.posts.min_by(post => plane.distance(post, middle))?.to_f32() else far_away,
    })
  }

  Band { patches: gpu.Buffer.of(patches), tone: tone(year, laid.rain) }
}

fn fiber(grain: Grain) -> Fiber {
  Fiber {
    inner: grain.inner.to_f32(),
    outer: grain.outer.to_f32(),
    strain: F32(grain.strain),
    resin: F32(grain.resin),
  }
}

// The color of a year's spring wood. It depends on that year alone, so it never changes either.
pub fn tone(year: Int, rain: weather.Rain) -> Rgb {
  hardship = smoothstep(70, 10, F32(rain)) * 0.6 + shading.random(year).powi(3) * 0.5
  youth = smoothstep(230, 0, F32(year))
  sapwood.mix(heartwood, youth * 0.5 + hardship * 0.6) * (1 - hardship * 0.25)
}

pub fn soaked(spring: Rgb, resin: F32) -> Rgb { spring.mix(pitch, resin * 0.8) }

// A square of two triangles, which a vertex shader stretches over each patch.
pub fn unit_square() -> g.Mesh<Vec2> {
  g.Mesh {
    vertices: gpu.Buffer.of([vec2(0, 0), vec2(1, 0), vec2(0, 1), vec2(1, 1)]),
    indices: gpu.Buffer.of([0, 1, 2, 2, 1, 3]),
  }
}

pub const flat = g.PipelineOptions { blend: :alpha, depth: :ignore, cull: :neither }

// Draws the inner part of a ring, or all of it if `ripeness` is 1.
pub fn Band.draw(self, edit pass: g.RenderPass, square: g.Mesh<Vec2>, lens: Lens, ripeness: F32) {
  spring = @tone
  pass.draw_triangles(
    square,
    @patches,
    flat,
    // A patch starts a little way under the ring before it, so that no crack shows between them.
    (corner, patch) => patch.corner(corner, lens, mix(-0.15, ripeness, corner.y)),
    (pixel, patch) => patch.color_at(pixel, lens, spring)
      .with_alpha(lens.coverage((pixel.position.xy() - patch.post).length() - post_radius)),
  )
}

// A ghost has only the ring's shape and seasons, and the ground shows through it.
pub fn Band.draw_ghost(self, edit pass: g.RenderPass, square: g.Mesh<Vec2>, lens: Lens) {
  pass.draw_triangles(
    square,
    @patches,
    flat,
    (corner, patch) => patch.corner(corner, lens, corner.y),
    (pixel, _) => ghost_color(pixel.uv.y, max(pixel.extra.x, 0.001), lens.pixel),
  )
}

pub fn ghost_color(depth: F32, width: F32, pixel: F32) -> shading.Rgba {
  season_color(depth, width, 0, ghost, pixel).with_alpha(ghost_opacity)
}

fn Patch.corner(self, corner: Vec2, lens: Lens, season: F32) -> Vertex {
  side = if corner.x < 0.5 { @first } else { @second }
  at = side.inner.mix(side.outer, season)
  width = (side.outer - side.inner).length()
  length = (@second.outer - @first.outer).length()
  Vertex {
    clip_position: lens.view.project(at),
    uv: vec2(corner.x, season * width),
    position: shading.Vec3.of(at, 0),
    extra: vec4(width, length, side.strain, side.resin),
  }
}

fn Patch.color_at(self, pixel: g.Fragment, lens: Lens, spring: Rgb) -> Rgb {
  (width, length, strain) = (max(pixel.extra.x, 0.001), pixel.extra.y, pixel.extra.z)
  (at, around, depth) = (pixel.position.xy(), pixel.uv.x, pixel.uv.y)

  // A ray runs outward through every ring that its node lays down.
  ray = lens.line((around - 0.2 - @seed * 0.6) * length, 0.03 + @seed * @seed * 0.12)
  pores = cells(vec2(around * floor(length * 3.5 + 1), depth), width, lens)
  early = soaked(spring, pixel.extra.w)
  season_color(depth, width, strain, early, lens.pixel) * (sawn(at, lens) - ray * 0.22 - pores)
}

// The color at `depth` into a ring, averaged over a pixel so that narrow rings don't shimmer.
pub fn season_color(depth: F32, width: F32, strain: F32, spring: Rgb, pixel: F32) -> Rgb {
  squeeze = smoothstep(0.1, 0.9, strain)
  suddenness = mix(1.9 + min(width, 6) * 0.7, 1.8, squeeze)
  from = shading.clamp((depth - pixel / 2) / width, 0.001, 0.99)
  to = shading.clamp((depth + pixel / 2) / width, from + 0.01, 1)
  lateness = (to.pow(suddenness) - from.pow(suddenness)) / (suddenness * (to - from))
  early = spring.mix(compression_wood, squeeze * 0.75)
  early.mix(early * latewood_tint, saturate(lateness * 1.15))
}

// How bright the saw left the face, which is about 1.
pub fn sawn(at: Vec2, lens: Lens) -> F32 {
  sweep = (at - vec2(1500, -2600)).length()
  scratches = lens.speckle(vec2(sweep, at.x * 0.012), 1.6)
  1 + scratches * 0.08 + lens.speckle(at, 0.6) * 0.13 + lens.speckle(at, 45) * 0.12
}

// From very close, wood is rows of hollow cells, which get flatter toward the end of the summer.
fn cells(at: Vec2, width: F32, lens: Lens) -> F32 {
  visibility = smoothstep(0.13, 0.04, lens.pixel)
  if visibility == 0 { return 0 }
  season = saturate(at.y / width)
  row = at.y * (2.4 + season * season * 1.6) + scatter(floor(at.x))
  wall = abs(fract(at.x) * 2 - 1).powi(3) + abs(fract(row) * 2 - 1).powi(3)
  (smoothstep(0.75, 0.25, wall + season * season * 0.4) - 0.5) * 0.42 * visibility
}
