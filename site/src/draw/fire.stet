// Flames, sparks and smoke. They have no state, since an ember's age says where each of them is.
import gpu
import graphics as g
import shading { Quad, Rgba, Vec2, fract, noise, random, rgb, saturate, smoothstep, vec2 }
import ../flames { Ember, ember_seconds }
import ../rules/plane { Point }
import ./lens { Lens }

// `color` is premultiplied, so smoke hides what's behind it while a flame mostly adds light. `span`
// reaches from a puff's center to its tip, and `taper` is 1 for a pointed tongue and 0 for a ball.
pub data Puff { at: Vec2, span: Vec2, color: Rgba, seed: F32, taper: F32 = 0 }

// `reach` is how far the flames lick, in millimeters. A torch is a finger that holds the fire.
pub fn puffs(embers: [Ember], torches: [Point], reach: F32, time: F32) -> gpu.Buffer<Puff> {
  var found = List<Puff>()
  for ember in embers {
    for k in 0..3 { found.push(smoke(ember, k, reach)) }
  }

  for ember in embers {
    found.push(glow(ember, reach, time))
    for k in 3..12 { found.push(flame(ember, k, reach, time)) }
    for k in 12..15 { found.push(spark(ember, k, reach, time)) }
  }

  for at in torches {
    torch = Ember { at, outward: plane.point(0.0, -0.4), seed: 0, age: 0.5 }
    for k in 0..14 { found.push(flame(torch, k, reach, time)) }
  }

  gpu.Buffer.of(found)
}

fn luck(ember: Ember, k: Int) -> F32 { random(Int(ember.seed) + k * 101) }

// Flames catch quickly, and have died down well before the glow and the smoke.
fn blaze(ember: Ember) -> F32 {
  smoothstep(-0.1, 0.25, F32(ember.age)) * smoothstep(3.6, 1.2, F32(ember.age))
}

// Where the kth puff from an ember is, once it has drifted this far.
fn drifted(ember: Ember, k: Int, distance: F32) -> Vec2 {
  ember.at.to_f32() + heading(ember, k) * distance
}

fn heading(ember: Ember, k: Int) -> Vec2 {
  ember.outward.to_f32().rotate(shading.direction((luck(ember, k + 20) - 0.5) * 0.6))
    + vec2(0, -0.35)
}

fn flame(ember: Ember, k: Int, reach: F32, time: F32) -> Puff {
  life = fract(time * (1.1 + luck(ember, k + 40) * 0.6) + luck(ember, k))
  heat = rgb(1.1, 0.6, 0.1).mix(rgb(0.9, 0.07, 0.005), smoothstep(0, 0.7, life))
  Puff {
    at: drifted(ember, k, (0.2 + life * 0.6) * reach * blaze(ember)),
    span: heading(ember, k) * (reach * (0.3 + life * (1 - life) * 1.3) * blaze(ember)),
    taper: 1,
    color: heat.with_alpha(0.25) * (smoothstep(0, 0.1, life) * smoothstep(1, 0.5, life) * 0.6),
    seed: luck(ember, k),
  }
}

fn spark(ember: Ember, k: Int, reach: F32, time: F32) -> Puff {
  life = fract(time * 0.6 + luck(ember, k))
  swirl = shading.direction(life * 7 + luck(ember, k) * 50) * (life * reach * 0.2)
  color = rgb(4, 1.4, 0.2).with_alpha(0) * (blaze(ember) * (1 - life))
  Puff {
    at: drifted(ember, k, life * reach * 2.8) + swirl,
    span: vec2(reach * 0.03, 0),
    color,
    seed: 0,
  }
}

fn smoke(ember: Ember, k: Int, reach: F32) -> Puff {
  life = saturate(F32(ember.age / ember_seconds) * 1.4 - luck(ember, k) * 0.4)
  color = rgb(0.2, 0.19, 0.18).opaque() * (smoothstep(0, 0.15, life) * (1 - life).powi(2) * 0.16)
  Puff {
    at: drifted(ember, k, reach * (0.6 + life * 4)),
    span: vec2(reach * (0.4 + life), 0),
    color,
    seed: luck(ember, k),
  }
}

fn glow(ember: Ember, reach: F32, time: F32) -> Puff {
  flicker = noise(vec2(time * 2.5, luck(ember, 0) * 90))
  color = rgb(2.4, 0.3, 0.01).with_alpha(0) * (flicker * F32(1.0 - ember.age / ember_seconds))
  Puff {
    at: drifted(ember, 0, reach * 0.03),
    span: vec2(reach * 0.09, 0),
    color,
    seed: luck(ember, 1),
  }
}

pub fn draw(edit pass: g.RenderPass, all: gpu.Buffer<Puff>, lens: Lens) {
  pass.draw_quads(
    all,
    :premultiplied,
    puff => Quad {
      center: puff.at,
      across: puff.span,
      down: puff.span.perpendicular() * (1 - puff.taper * 0.5),
    },
    (pixel, puff) => puff.color_at(pixel.uv, lens.time),
  )
}

fn Puff.color_at(self, uv: Vec2, time: F32) -> Rgba {
  ragged = noise(uv * vec2(3, 4) + vec2(time * -5, @seed * 70))
  waver = shading.sin(uv.x * 7 - time * 9 + @seed * 50) * uv.x * 0.2 * @taper
  across = (uv.y - 0.5 + waver) / (1 - @taper * uv.x * 0.95)
  @color * smoothstep(0.5, 0.2 + @taper * 0.15, vec2(uv.x - 0.5, across).length() + ragged * 0.15)
}
