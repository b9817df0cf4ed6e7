// A core sample: the line that a finger draws, and the rod of wood that then flies to the tray.
// Lengths along the core are in millimeters, and everything else here is in CSS pixels.
import gpu
import graphics as g
import shading { Quad, Rgb, Rgba, Vec2, Vec3, Vertex, mix, rgb, saturate, smoothstep, vec2 }
import ../camera { Area, Camera }
import ../rules/core { Core, Inclusion }
import ../rules/plane { Point }
import ./bark
import ./lens { Lens, offset_from_line }
import ./posts
import ./wood

const flight_seconds = 0.9

// A length of the rod that's all of one stuff. `width` is that of the whole ring that it's from.
data Slice {
  from: F32,
  to: F32,
  from_season: F32 = 0,
  to_season: F32 = 0,
  width: F32 = 9,
  strain: F32 = 0,
  color: Rgb,
}

// Where the rod is: `start` is its pith end, and `scale` is its pixels for each millimeter.
data Pose { start: Vec2, angle: F32, scale: F32, radius: F32 }
Pose is vector

// Bark has a shader of its own.
table inclusion_color(stuff: core.Stuff) -> Rgb? {
  :pith => wood.pith_brown
  :char => rgb(0.004, 0.004, 0.004)
  :post => posts.fence_gray
  :bark => none
}

// The first slice is the darkness that shows in any gap between the others.
fn slices(taken: Core) -> List<Slice> {
  wood_ends = bark_of(taken)?.from else F32(taken.length)
  var found: List<Slice> = [Slice { from: 0, to: wood_ends, color: rgb(0.05, 0.02, 0.01) }]
  for piece in taken.pieces {
    found.push(Slice {
      from: F32(piece.from),
      to: F32(piece.to),
      from_season: F32(piece.from_season),
      to_season: F32(piece.to_season),
      width: F32((piece.to - piece.from) / max((piece.to_season - piece.from_season).abs(), 0.01)),
      strain: F32(piece.grain.strain),
      color: wood.soaked(
        wood.tone(piece.year, taken.years[piece.year].rain),
        F32(piece.grain.resin),
      ),
    })
  }

  for Inclusion { stuff, from, to } in taken.inclusions {
    color = inclusion_color(stuff) else continue
    found.push(Slice { from: F32(from), to: F32(to), color })
  }

  found
}

// Its seasons say how far out through the bark each end is.
fn bark_of(taken: Core) -> Slice? {
  Inclusion { from, to, .. } = try taken.inclusions.first_where(found => found.stuff == :bark)
  thickness = max(taken.bark, 0.01)
  Slice {
    from: F32(from),
    to: F32(to),
    to_season: F32((to - from) / thickness) * 0.9,
    width: F32(thickness),
    color: shading.black,
  }
}

// `seconds` is how long ago the core was pulled, and `slot` is where it comes to rest.
pub fn draw_rod(
  edit pass: g.RenderPass,
  square: g.Mesh<Vec2>,
  taken: Core,
  seconds: F32,
  eye: Camera,
  slot: Area,
  screen: Lens,
) {
  pose = in_trunk(taken, eye)
    + (in_slot(taken, slot) - in_trunk(taken, eye)) * smoothstep(0, flight_seconds, seconds)
  close_up = Lens { ..screen, pixel: screen.pixel / pose.scale }
  if bark_of(taken) is some(rind) {
    pass.draw_triangles(
      square,
      gpu.Buffer.of([rind]),
      wood.flat,
      (corner, slice) => slice.corner(corner, pose, screen),
      (pixel, slice) => slice.bark_color_at(pixel, close_up),
    )
  }

  pass.draw_triangles(
    square,
    gpu.Buffer.of(slices(taken)),
    wood.flat,
    (corner, slice) => slice.corner(corner, pose, screen),
    (pixel, slice) => slice.color_at(pixel, close_up).opaque(),
  )
}

fn in_trunk(taken: Core, eye: Camera) -> Pose {
  angle = F32(taken.heading.y.atan2(taken.heading.x))
  Pose { start: eye.to_screen(plane.pith).to_f32(), angle, scale: F32(eye.scale()), radius: 5 }
}

fn in_slot(taken: Core, slot: Area) -> Pose {
  start = vec2(F32(slot.center.x - slot.size.x / 2.0), F32(slot.center.y))
  Pose {
    start,
    angle: 0,
    scale: F32(max(slot.size.x, 1.0) / taken.length),
    radius: F32(slot.size.y / 2.0),
  }
}

fn Slice.corner(self, corner: Vec2, pose: Pose, screen: Lens) -> Vertex {
  across = corner.y * 2 - 1
  on_rod = vec2(mix(@from, @to, corner.x), across * pose.radius / pose.scale)
  Vertex {
    clip_position: screen.view.project(
      pose.start + on_rod.rotate(shading.direction(pose.angle)) * pose.scale
    ),
    uv: vec2(mix(@from_season, @to_season, corner.x), across),
    position: Vec3.of(on_rod, 0),
  }
}

fn Slice.color_at(self, pixel: g.Fragment, close_up: Lens) -> Rgb {
  wood.season_color(pixel.uv.x * @width, @width, @strain, @color, close_up.pixel)
    * (wood.sawn(pixel.position.xy(), close_up) * roundness(pixel))
}

// The rod goes through the middle of a plate, so that its bark is as long as the core says.
fn Slice.bark_color_at(self, pixel: g.Fragment, close_up: Lens) -> Rgba {
  (out, across) = (pixel.uv.x, pixel.uv.y)
  bearing = shading.direction(across * 0.05)
  seen = bark.sawn_color(pixel.position.xy(), @width, out, bearing, 3.5 + across * 0.33, close_up)
  (seen.rgb() * roundness(pixel)).with_alpha(seen.a)
}

fn roundness(pixel: g.Fragment) -> F32 { 1.08 - (pixel.uv.y + 0.25).powi(2) * 0.42 }

// The tray is drawn here and not by the style sheet, since the rod has to lie on top of it.
pub fn draw_tray(edit pass: g.RenderPass, tray: Area, screen: Lens) {
  size = tray.size.to_f32()
  pass.draw_quads(
    gpu.Buffer.of([tray.center.to_f32()]),
    :alpha,
    center => Quad.rectangle(center, size, 0),
    (pixel, center) => {
      covered = screen.rounded_box(pixel.position_2d() - center, size, size.y * 0.085)
      rgb(0.007, 0.0055, 0.0035).with_alpha(covered * 0.995)
    },
  )
}

// A borer's line from the pith to each of these places on the face.
pub fn draw_lines(edit pass: g.RenderPass, tips: [Point], eye: Camera, screen: Lens) {
  start = eye.to_screen(plane.pith).to_f32()
  pass.draw_quads(
    gpu.Buffer.of(tips.map(tip => eye.to_screen(tip).to_f32())),
    :alpha,
    tip => Quad.stroke(start, tip, 3),
    (pixel, tip) => line_color(pixel.position_2d() - start, tip - start, screen),
  )
}

// A pale thread, with just enough shadow to show on pale wood. It leaves the pith in sight.
fn line_color(at: Vec2, tip: Vec2, screen: Lens) -> Rgba {
  away = offset_from_line(at, Vec2.zero(), tip).length()
  rgb(0.01, 0.035, 0.06)
    .mix(rgb(0.7, 0.95, 1), screen.line(away, 1.6))
    .with_alpha(screen.line(away, 2.8) * smoothstep(3, 6, at.length()))
}
