// The forest floor. It stays its true size, so it shows how large the trunk has become. It greens
// with the rain, and browns and cracks in a drought.
import gpu
import graphics as g
import math { tau }
import shading {
  Quad, Rgb, Rgba, Vec2, abs, cos, fract, mix, noise, random, rgb, saturate, sin, smoothstep, vec2,
}
import ./lens { Lens }

type Kind = needle | cone | herb | fern

// `size` is half of its length, in millimeters.
pub data Litter { kind: Kind, at: Vec2, heading: Vec2, size: F32, luck: F32 }

pub fn litter() -> gpu.Buffer<Litter> {
  var all = List<Litter>()
  for k in 0..4000 { all.push(strewn(:needle, k, 55, 0)) }
  for k in 5000..5110 { all.push(strewn(:cone, k, 36, 130)) }
  for k in 6000..7500 { all.push(strewn(:herb, k, 24, 50)) }
  for k in 8000..8060 { all.extend(fern_clump(strewn(:fern, k, 125, 380))) }
  gpu.Buffer.of(all)
}

// Things lie thickest near the middle, which is all that shows around a sapling.
fn strewn(kind: Kind, k: Int, size: F32, nearest: F32) -> Litter {
  at = shading.direction(F32(k) * 2.39996) * (nearest + random(k * 4).pow(0.88) * 2500)
  heading = shading.direction(random(k * 4 + 1) * tau)
  Litter {
    kind,
    at,
    heading,
    size: size * (0.7 + random(k * 4 + 2) * 0.6),
    luck: random(k * 4 + 3),
  }
}

fn fern_clump(root: Litter) -> List<Litter> {
  List.filled_by(7, k => {
    luck = fract(root.luck * 9 + F32(k) * 0.618)
    (heading, size) =
      (root.heading.rotate(shading.direction(F32(k) * 2.4)), root.size * (0.7 + luck * 0.5))
    Litter { kind: :fern, at: root.at + heading * size, heading, size, luck }
  })
}

pub fn draw(edit pass: g.RenderPass, all: gpu.Buffer<Litter>, lens: Lens, moisture: F32) {
  pass.fill(
    pixel => soil(pixel.position_2d(), lens, moisture)
      * daylight(pixel.position_2d(), lens, moisture)
  )
  pass.draw_quads(
    all,
    :alpha,
    thing => thing.quad(),
    (pixel, thing) => {
      seen = thing.color_at(pixel.position_2d(), lens, moisture)
      if seen.a == 0 { return none }
      (seen.rgb() * daylight(pixel.position_2d(), lens, moisture)).with_alpha(seen.a)
    },
  )
}

// Sun comes through the canopy in drifting patches, unless it's raining. The window's corners are
// dim, to keep the eye on the trunk.
fn daylight(at: Vec2, lens: Lens, moisture: F32) -> Rgb {
  on_screen = (at - lens.view.top_left) / lens.view.size - 0.5
  dapple = smoothstep(
    0.45,
    0.85,
    noise(on_screen * vec2(7, 4.5) + shading.direction(lens.time * 0.14) * 0.8 + 20),
  )
  sunny = rgb(0.55, 0.58, 0.6) + rgb(0.9, 0.72, 0.4) * dapple
  sunny.mix(rgb(0.5, 0.72, 1.05), smoothstep(0.55, 0.9, moisture))
    * smoothstep(0.95, 0.2, on_screen.length())
}

fn soil(at: Vec2, lens: Lens, moisture: F32) -> Rgb {
  dryness = smoothstep(0.42, 0.05, moisture)
  (grit, lumps) = (lens.speckle(at, 1.7) + lens.speckle(at, 5), lens.speckle(at, 17))
  patches = noise(at / 190 + 7) * 0.65
    + noise(at.rotate(vec2(0.6, 0.8)) / 60) * 0.35
    + lumps * 0.2
    + grit * 0.12
  cracks = lens.line(abs(noise(at / 48 + lumps * 0.25) - 0.5) * 60, dryness * 2.6)
  earth = rgb(0.036, 0.027, 0.018).mix(rgb(0.13, 0.095, 0.055), dryness) * (1 - cracks * 0.75)
  moss = rgb(0.025, 0.065, 0.018).mix(rgb(0.06, 0.11, 0.018), saturate(patches * 2 - 0.8))
  earth.mix(moss, smoothstep(0, 0.12, patches - 0.85 + moisture * 0.8) * (1 - dryness))
    * (1 + grit * (0.8 - dryness * 0.55) + lumps * 0.4)
}

fn Litter.quad(self) -> Quad {
  slimness: F32 = match @kind {
    :needle => 0.18
    :cone => 0.7
    :herb => 1
    :fern => 0.55
  }

  Quad {
    center: @at,
    across: @heading * @size,
    down: @heading.perpendicular() * (@size * slimness),
  }
}

// Each shape is given a place that runs from -1 to 1 along its length.
fn Litter.color_at(self, at: Vec2, lens: Lens, moisture: F32) -> Rgba {
  place = vec2((at - @at).dot(@heading), (at - @at).cross(@heading)) / @size
  match @kind {
    :needle => @needle(place, lens)
    :cone => @cone(place, lens)
    :herb => @herb(place, lens, moisture)
    :fern => @fern(place, lens, moisture)
  }
}

// Pine needles fall in pairs that are joined at one end.
fn Litter.needle(self, place: Vec2, lens: Lens) -> Rgba {
  spread = (place.x + 1) * (0.01 + @luck * 0.04)
  off_center = abs(abs(place.y - place.x * place.x * 0.06) - spread) * @size
  rgb(0.05, 0.03, 0.014)
    .mix(rgb(0.17, 0.095, 0.035), fract(@luck * 17))
    .with_alpha(lens.line(off_center, 1.1 * smoothstep(1, 0.7, place.x)))
}

fn Litter.cone(self, place: Vec2, lens: Lens) -> Rgba {
  across = place.y / (0.58 - place.x * 0.16)
  scale = fract(place.x * 3 + across * 1.7) * fract(place.x * 3 - across * 1.7)
  outward = vec2(place.x, across).length()
  color = rgb(0.02, 0.01, 0.006).mix(rgb(0.22, 0.12, 0.06), scale) * (1.2 - outward * outward * 0.8)
  color.with_alpha(lens.coverage((0.86 + scale * 0.14 - outward) * @size * 0.6))
}

// A rosette of leaves, which opens as the ground gets wetter. Some have a flower.
fn Litter.herb(self, place: Vec2, lens: Lens, moisture: F32) -> Rgba {
  (outward, angle) = (place.length(), place.y.atan2(place.x))
  open = smoothstep(0, 0.25, moisture - 0.15 - @luck * 0.7)
  leaf = abs(cos(angle * 3))
  petals = open * (0.14 + abs(cos(angle * 2.5)) * 0.2) * shading.step(0.7, fract(@luck * 31))
  green = rgb(0.015, 0.05, 0.018).mix(rgb(0.075, 0.19, 0.045), outward) * (1 - leaf.powi(90) * 0.35)
  bloom = rgb(0.3, 0.26, 0.7).mix(rgb(0.7, 0.7, 0.66), shading.step(0.5, fract(@luck * 77)))
  green
    .mix(bloom, lens.coverage((petals - outward) * @size) * saturate(petals * 20))
    .mix(
      rgb(0.8, 0.5, 0.04),
      lens.coverage((min(petals, 0.07) - outward) * @size) * saturate(petals * 20),
    )
    .with_alpha(
      lens.coverage((open * (0.25 + leaf.sqrt() * 0.72) - outward) * @size) * saturate(open * 9)
    )
}

fn Litter.fern(self, place: Vec2, lens: Lens, moisture: F32) -> Rgba {
  along = saturate(place.x * 0.5 + 0.5)
  health = smoothstep(0.05, 0.45, moisture)
  across =
    abs(place.y - along * along * (@luck - 0.5 + sin(lens.time * 0.9 + @luck * 40) * 0.1) * 0.7)
  outline = smoothstep(0.04, 0.3, along) * (1 - along).pow(0.8) * mix(0.2, 0.48, health)
  leaflet = 1 - abs(fract(along * 17 - across * 3) * 2 - 1).powi(2) * 1.25
  green = rgb(0.012, 0.05, 0.016)
    .mix(rgb(0.08, 0.2, 0.035), saturate(along * 0.6 + across * 1.2 + @luck * 0.2))
  color = rgb(0.12, 0.05, 0.015).mix(green, health) * (0.7 + leaflet * 0.3)
  color.with_alpha(
    lens.line(across * @size, max(outline * leaflet, 0.012 * (1 - along)) * @size * 2)
  )
}
