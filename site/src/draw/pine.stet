// The whole tree, seen from the side, as a list of brush strokes. The foot of the trunk is at
// (0, 0), and the portrait that it stands in is 1 high.
import shading {
  Quad, Rgb, Rgba, Vec2, exp, mix, noise, random, rgb, saturate, sin, smoothstep, vec2,
}
import ../exhibit { Exhibit }
import ./lens { Lens, offset_from_line }
import ./posts { fence_gray }

const bough_count = 30
const trunk_color = rgb(0.16, 0.06, 0.025)

// A stroke that's `bristly` is a tuft of needles, and any other has smooth edges.
pub data Stroke { from: Vec2, to: Vec2, radius: F32, color: Rgb, bristly: F32 = 0 }

// `maturity` goes from 0 to nearly 1 over the tree's life.
data Pine { maturity: F32, tilt: F32, foliage: Rgb? }

pub fn strokes(shown: Exhibit, time: F32) -> List<Stroke> {
  grown = shown.on_show()
  green = rgb(0.2, 0.13, 0.025)
    .mix(rgb(0.025, 0.13, 0.04), smoothstep(0, 0.4, F32(shown.moisture_on_show())))

  // The viewer stands wherever the lean shows best.
  lean = grown.lean.length().copysign(grown.lean.x)
  pine = Pine {
    maturity: 1 - exp((F32(grown.age()) + F32(shown.ripeness_on_show())) / -65),
    tilt: F32(lean) * 0.42 + sin(time * 0.8) * 0.012,
    foliage: if grown.is_alive() { green } else { none },
  }

  var all = List<Stroke>()
  pine.add_trunk(edit all)
  for k in 0..bough_count { pine.add_bough(edit all, k, Int(grown.seed) * 100 + k) }
  if grown.nodes.any(node => node.health == :burned) {
    all.push(Stroke {
      from: pine.spine(0),
      to: pine.spine(0.1),
      radius: pine.girth(0) * 0.7,
      color: shading.gray(0.005),
    })
  }

  for post in grown.posts { pine.add_fence(edit all, F32(post.x.sign())) }
  all
}

fn Pine.height(self) -> F32 { 0.1 + @maturity * 0.68 }

fn Pine.girth(self, up: F32) -> F32 { (0.003 + @maturity.powi(2) * 0.021) * (1 - up * 0.9) }

// A leaning trunk curves back toward the sky.
fn Pine.spine(self, up: F32) -> Vec2 { vec2(@tilt * (up * 1.3 - up * up * 0.6), -up) * @height() }

fn Pine.add_trunk(self, edit all: List<Stroke>) {
  for k in 0..16 {
    (low, high) = (F32(k) / 16, F32(k + 1) / 16)
    all.push(Stroke {
      from: @spine(low),
      to: @spine(high),
      radius: @girth(low),
      color: trunk_color,
    })
  }
}

// A young pine is a cone. An old one has shed its lower boughs, and has a broad, ragged crown.
fn Pine.add_bough(self, edit all: List<Stroke>, k: Int, seed: Int) {
  rank = F32(k + 1) / bough_count
  root = @spine(mix(0.14 + @maturity * 0.24, 1, rank))
  length =
    @height() * 0.3 * (1.01 - rank).pow(1 - @maturity * 0.45) * (1 - random(seed) * 0.5 * @maturity)
  tip = root
    + vec2(if k % 2 == 0 { 1 } else { -1 }, 0.25 - rank * 0.6)
        .rotate(shading.direction(@tilt * 0.5))
      * length
  all.push(Stroke {
    from: root,
    to: tip,
    radius: @girth(rank) * 0.12 + 0.001,
    color: trunk_color * 0.6,
  })

  green = @foliage else return
  for tuft in 0..4 {
    at = root.mix(tip, 0.15 + F32(tuft) * 0.24) - vec2(0, @height() * 0.012)
    color = green * (0.45 + F32(tuft) * 0.2 + random(seed * 4 + tuft) * 0.6)
    all.push(Stroke {
      from: at,
      to: at + (tip - root) * 0.16,
      radius: 0.004 + @height() * 0.028,
      color,
      bristly: 1,
    })
  }
}

fn Pine.add_fence(self, edit all: List<Stroke>, side: F32) {
  start = @girth(0) + 0.002
  for k in 0..6 {
    x = side * (start + F32(k) * 0.12)
    all.push(Stroke { from: vec2(x, 0.008), to: vec2(x, -0.055), radius: 0.005, color: fence_gray })
    all.push(Stroke {
      from: vec2(x, -0.04),
      to: vec2(x + side * 0.12, -0.04),
      radius: 0.001,
      color: fence_gray,
    })
  }
}

pub fn Stroke.quad(self, lens: Lens) -> Quad { Quad.stroke(@from, @to, @radius + lens.pixel) }

// The light comes from the upper left.
pub fn Stroke.color_at(self, at: Vec2, lens: Lens) -> Rgba {
  offset = offset_from_line(at, @from, @to) / @radius
  bristles = noise(offset.normalize_or_zero() * 5 + @from * 300) * @bristly
  lit = @color * (1 - offset.x * 0.3 - offset.y * 0.4)
  lit.with_alpha(
    lens.coverage((1 - bristles * 0.6 - offset.length()) * @radius) * lens.coverage(0.012 - at.y)
  )
}
