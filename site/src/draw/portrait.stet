// A small window on the living tree in its meadow, which shows what the rings are a record of.
import gpu
import graphics as g
import shading { Camera2d, Quad, Rgb, Vec2, abs, fract, noise, rgb, smoothstep, vec2 }
import ../camera { Area }
import ../exhibit { Exhibit }
import ../flames { Ember }
import ../rules/plane { point }
import ./fire
import ./lens { Lens, scatter }
import ./pine

// How far the foot of the tree is below the middle of the portrait, which is 1 high.
const foot: F32 = 0.38

pub fn draw(edit pass: g.RenderPass, shown: Exhibit, frame: Area, screen: Lens) {
  height = F32(frame.size.y)
  if height < 1 { return }
  view = Camera2d {
    top_left: frame.center.to_f32() / -height - vec2(0, foot),
    size: screen.view.size / height,
  }

  lens = Lens { view, pixel: screen.pixel / height, time: screen.time }
  (size, moisture) = (frame.size.to_f32() / height, F32(shown.moisture_on_show()))
  pass.camera = view
  pass.draw_quads(
    gpu.Buffer.of([size]),
    :alpha,
    whole => Quad.rectangle(vec2(0, -foot), whole, 0),
    (pixel, _) => landscape(pixel.position_2d(), moisture, lens)
      .with_alpha(in_frame(pixel.position_2d(), size, lens)),
  )
  pass.draw_quads(
    gpu.Buffer.of(pine.strokes(shown, lens.time)),
    :alpha,
    stroke => stroke.quad(lens),
    (pixel, stroke) => stroke.color_at(pixel.position_2d(), lens)
      * shading.white.with_alpha(in_frame(pixel.position_2d(), size, lens)),
  )
  fire.draw(edit pass, fire.puffs(embers_at_foot(shown), [], 0.07, lens.time), lens)
  pass.camera = screen.view
}

fn embers_at_foot(shown: Exhibit) -> List<Ember> {
  age = shown.embers_on_show().last()?.age else return []
  List.filled_by(5, k => Ember {
    at: point(F64(k - 2) * 0.02, 0.01),
    outward: point(0.0, -0.7),
    seed: u32(k),
    age,
  })
}

fn in_frame(at: Vec2, size: Vec2, lens: Lens) -> F32 {
  lens.rounded_box(at + vec2(0, foot), size, size.x * 0.065)
}

fn landscape(at: Vec2, moisture: F32, lens: Lens) -> Rgb {
  (dryness, storm) = (smoothstep(0.42, 0.05, moisture), smoothstep(0.55, 0.95, moisture))
  haze = rgb(0.6, 0.64, 0.52).mix(rgb(0.95, 0.66, 0.32), dryness).mix(rgb(0.3, 0.38, 0.44), storm)
  grass = rgb(0.13, 0.24, 0.04).mix(rgb(0.42, 0.27, 0.08), dryness) * (1 - storm * 0.45)
  peaks = noise(vec2(at.x * 4, 3)) * 0.16 + noise(vec2(at.x * 15, 8)) * 0.03
  treetops =
    (1 - abs(fract(at.x * 42) * 2 - 1)) * (0.015 + scatter((at.x * 42).floor() + 99) * 0.03)
  drizzle =
    smoothstep(0.75, 0.95, noise(vec2((at.x + at.y * 0.2) * 150, at.y * 12 - lens.time * 14)))
  sky(at, haze, moisture, lens.time)
    .mix(haze.mix(rgb(0.08, 0.16, 0.28), 0.7), lens.coverage(at.y + 0.12 + peaks))
    .mix(haze.mix(rgb(0.02, 0.08, 0.07), 0.9), lens.coverage(at.y + 0.07 + treetops))
    .mix(
      grass * (0.8 - at.y * 3.5 + noise(at * vec2(160, 50)) * 0.3),
      lens.coverage(at.y + 0.045 - at.x * at.x * 0.12),
    )
    .mix(rgb(0.6, 0.7, 0.8), drizzle * storm * 0.4)
}

fn sky(at: Vec2, haze: Rgb, moisture: F32, time: F32) -> Rgb {
  from_sun = (at - vec2(-0.24, -0.72)).length() / (1.3 - moisture)
  sun = smoothstep(0.055, 0.048, from_sun) + (from_sun * -9).exp() * 0.5
  billows = noise(vec2(at.x * 3 - time * 0.06, at.y * 9)) * 0.7
    + noise(vec2(at.x * 11 - time * 0.15, at.y * 24)) * 0.3
  cloud = smoothstep(0, 0.25, billows - 1 + moisture) * smoothstep(-0.2, -0.5, at.y)
  blue = haze.mix(rgb(0.08, 0.24, 0.48), smoothstep(-0.05, -0.9, at.y))
  (blue + rgb(1, 0.8, 0.4) * sun).mix(
    rgb(0.9, 0.9, 0.88).mix(rgb(0.25, 0.3, 0.37) * (1.2 - billows), smoothstep(0.5, 0.9, moisture)),
    cloud,
  )
}
