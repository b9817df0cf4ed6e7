// The lines that stay in the wood: black char from a fire, and brown bark between two lips.
import gpu
import graphics as g
import shading { Quad, Rgba, Vec2, noise, rgb, saturate }
import ../rules/tree { Scar }
import ./lens { Lens, offset_from_line }

pub data Streak { from: Vec2, to: Vec2, charring: F32 }

pub fn streaks(scars: [Scar]) -> gpu.Buffer<Streak> {
  gpu.Buffer.of(scars.map(scar => Streak {
    from: scar.along.from.to_f32(),
    to: scar.along.to.to_f32(),
    charring: if scar.is_char { 1 } else { 0 },
  }))
}

pub fn draw(edit pass: g.RenderPass, marks: gpu.Buffer<Streak>, lens: Lens) {
  pass.draw_quads(
    marks,
    :alpha,
    streak => Quad.stroke(streak.from, streak.to, streak.radius(lens) + lens.pixel),
    (pixel, streak) => streak.color_at(pixel.position_2d(), lens),
  )
}

// Char is kept a pixel or two wide from far away, so that an old tree still shows its fires.
fn Streak.radius(self, lens: Lens) -> F32 {
  0.7 + lens.pixel * 0.4 + @charring * (2.2 + lens.pixel * 1.2)
}

fn Streak.color_at(self, at: Vec2, lens: Lens) -> Rgba {
  away = offset_from_line(at, @from, @to).length()
  crust = saturate(noise(at * 0.7) + lens.speckle(at, 0.3) * 0.4 + lens.speckle(at, 0.09) * 0.3)
  color = rgb(0.09, 0.03, 0.012).mix(rgb(0.012, 0.01, 0.01) * (0.3 + crust * crust * 2), @charring)
  color.with_alpha(lens.coverage(@radius(lens) * (0.6 + 0.4 * crust) - away))
}
