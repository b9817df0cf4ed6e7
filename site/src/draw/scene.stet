// Draws the whole picture, from the ground up. A Scene holds only what's on the GPU, so it can be
// made again from the exhibit if the browser takes the GPU away.
import browser
import gpu
import graphics as g
import shading { Camera2d, Quad, Vec2, rgb, vec2 }
import ../camera { Camera }
import ../exhibit { Exhibit }
import ../hands { Hands }
import ../rules/plane { Point }
import ../rules/tree { Tree }
import ./bark { Stump }
import ./fire
import ./lens { Lens }
import ./posts
import ./scars { Streak }
import ./wood { Band }

// `bands` has a band for each ring of the tree that grew from `seed`, and `marks` has the first
// `scar_count` of its scars, by year.
pub type Scene {
  square: g.Mesh<Vec2>,
  seed: u16 = 0,
  bands: List<Band> = [],
  marks: Map<Int, gpu.Buffer<Streak>> = Map(),
  scar_count: Size = 0,
}

pub fn Scene.new() -> Scene { Scene { square: wood.unit_square() } }

// Rings and scars never change, so only the new ones have to be sent.
fn Scene.catch_up(edit self, grown: Tree) {
  if grown.seed != @seed {
    self = Scene { square: wood.unit_square(), seed: grown.seed }
  }

  for year in @bands.size..grown.age() { @bands.push(Band(grown.rings[year], year)) }
  for year in Set.of(grown.scars[@scar_count..].map(scar => scar.year)) {
    @marks[year] = scars.streaks(grown.scars.filter(scar => scar.year == year))
  }

  @scar_count = grown.scars.size
}

pub fn Scene.draw(
  edit self,
  canvas: HTMLCanvasElement,
  shown: Exhibit,
  touching: Hands,
  eye: Camera,
  window_size: Point,
) {
  @catch_up(shown.tree)
  frame = g.Frame.new(canvas)
  view = Camera2d {
    top_left: eye.to_face(plane.point(0.0, 0.0)).to_f32(),
    size: (window_size / eye.scale()).to_f32(),
  }

  // An F32 is too coarse for a clock that runs all day, so the shaders' starts again each hour.
  lens = Lens {
    view,
    pixel: view.size.y / F32(frame.height),
    time: F32(shown.seconds.floor_mod(3600.0)),
  }

  stump = Stump(shown.tree.nodes, shown.ripeness, shown.tree.lean)
  fence = posts.all(shown.tree, touching.holding(:post))
  flames = fire.puffs(shown.embers, touching.holding(:fire), stump.radius * 0.27 + 12, lens.time)
  frame.render_to_screen(rgb(0.01, 0.02, 0.01), (edit pass) => {
    pass.camera = view
    stump.draw_shadow(edit pass)
    posts.draw_wires(edit pass, fence, lens)
    stump.draw(edit pass, @square, lens)
    @draw_rings(edit pass, lens, F32(shown.ripeness))
    draw_pith(edit pass, lens)
    posts.draw(edit pass, fence, lens)
    fire.draw(edit pass, flames, lens)
  })
}

// The newest ring is drawn first, so that neither it nor a scar can cover an earlier one.
fn Scene.draw_rings(self, edit pass: g.RenderPass, lens: Lens, ripeness: F32) {
  for year, band in reverse @bands {
    if @marks.get(year) is some(marks) { scars.draw(edit pass, marks, lens) }
    band.draw(edit pass, @square, lens, if year == @bands.size - 1 { ripeness } else { 1 })
  }
}

fn draw_pith(edit pass: g.RenderPass, lens: Lens) {
  pass.draw_quads(
    gpu.Buffer.of([F32(tree.pith_radius)]),
    :alpha,
    radius => Quad.square(vec2(0, 0), radius + lens.pixel),
    (pixel, radius) => {
      at = pixel.position_2d()
      (rgb(0.14, 0.05, 0.02) * (1 + lens.speckle(at, 0.3))).with_alpha(
        lens.coverage(radius - at.length())
      )
    },
  )
}
