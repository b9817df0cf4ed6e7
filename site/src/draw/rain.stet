// Raindrops, which fall past the viewer and splash. They're sized by the window and not by the
// trunk, and the time alone says where each one is.
import gpu
import graphics as g
import shading { Quad, Rgba, Vec2, abs, floor, fract, rgb, smoothstep, vec2 }
import ./lens { Lens, scatter }

const drop_count = 220
const water = rgb(0.62, 0.8, 1)

// A drop falls for this much of its life, and splashes for the rest.
const falling = 0.35

// `rank` is from 0 to 1, and the heavier the rain, the more ranks fall.
pub data Drop { rank: F32 }

pub fn drops() -> gpu.Buffer<Drop> {
  gpu.Buffer.of(List.filled_by(drop_count, k => Drop { rank: F32(k + 1) / drop_count }))
}

pub fn draw(edit pass: g.RenderPass, all: gpu.Buffer<Drop>, lens: Lens, moisture: F32) {
  heaviness = smoothstep(0.5, 1.05, moisture)
  pass.draw_quads(
    all,
    :alpha,
    drop => drop.quad(lens, if drop.rank < heaviness { lens.view.size.y } else { 0 }),
    (pixel, drop) => drop.color_at(pixel.uv, lens),
  )
}

// The whole part counts the drop's falls, and the fraction is how far this one has got.
fn Drop.clock(self, lens: Lens) -> F32 { lens.time * 1.1 + @rank * 137.3 }

fn Drop.quad(self, lens: Lens, size: F32) -> Quad {
  (fall, life) = (floor(@clock(lens)) + @rank * 911, fract(@clock(lens)))
  on_screen = vec2(scatter(fall), scatter(fall + 57))
  landing = lens.view.top_left + on_screen * lens.view.size
  if life > falling {
    return Quad.square(landing, size * 0.022 * (life - falling).sqrt())
  }

  slant = (on_screen - vec2(0.6, 1.3)) * size * 0.14
  height = 1 - life / falling
  Quad.stroke(landing + slant * height, landing + slant * (height + 0.35), size * 0.0014)
}

fn Drop.color_at(self, uv: Vec2, lens: Lens) -> Rgba {
  life = fract(@clock(lens))
  if life <= falling {
    return water.with_alpha((1 - uv.x) * (1 - abs(uv.y * 2 - 1)) * life * 1.6)
  }

  ripple = smoothstep(0.06, 0, abs((uv - 0.5).length() - 0.43))
  water.with_alpha(ripple * (1 - life).powi(3) * 0.9)
}
