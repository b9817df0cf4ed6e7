// Draws the whole picture, from the ground up. A Scene holds only what's on the GPU, so it can be
// made again from the exhibit if the browser takes the GPU away.
import browser
import gpu
import graphics as g
import shading { Camera2d, Vec2 }
import ../camera { Area, Camera }
import ../exhibit { Exhibit, Sample }
import ../hands { Hands }
import ../rules/plane { Point }
import ./bark { Stump }
import ./face { Face }
import ./fire
import ./ground { Litter }
import ./lens { Lens }
import ./portrait
import ./posts
import ./rain { Drop }
import ./sample
import ./wood

pub type Scene {
  square: g.Mesh<Vec2>,
  litter: gpu.Buffer<Litter>,
  drops: gpu.Buffer<Drop>,
  face: Face,
}

pub fn Scene.new() -> Scene {
  Scene { square: wood.unit_square(), litter: ground.litter(), drops: rain.drops(), face: Face(0) }
}

// Where the style sheet has left room for each part of the picture, in CSS pixels.
pub data Layout { window_size: Point, portrait: Area, tray: Area, slot: Area }

pub fn Scene.draw(
  edit self,
  canvas: HTMLCanvasElement,
  shown: Exhibit,
  touching: Hands,
  eye: Camera,
  layout: Layout,
) {
  @face.catch_up(shown.tree)
  var frame = g.Frame.new(canvas)

  // An F32 is too coarse for a clock that runs all day, so the shaders' starts again each hour.
  time = F32(shown.seconds.floor_mod(3600.0))
  corner = plane.zero
  lens = lens_on(eye.to_face(corner), layout.window_size / eye.scale(), frame, time)
  screen = lens_on(corner, layout.window_size, frame, time)
  moisture = F32(shown.moisture_on_show())
  floor = @draw_floor(edit frame, lens, moisture)
  frame.render_to_screen(shading.black, (edit pass) => {
    pass.camera = lens.view
    pass.fill(pixel => pixel.sample(floor, pixel.uv).rgb())
    @draw_trunk(edit pass, shown, touching, eye, lens, floor)
    rain.draw(edit pass, @drops, lens, moisture)
    pass.camera = screen.view
    portrait.draw(edit pass, shown, layout.portrait, screen)
    @draw_core(edit pass, shown, eye, layout, screen)
    sample.draw_lines(edit pass, touching.holding(:core, eye), eye, screen)
  })
}

fn lens_on(top_left: Point, size: Point, frame: g.Frame, time: F32) -> Lens {
  view = Camera2d { top_left: top_left.to_f32(), size: size.to_f32() }
  Lens { view, pixel: view.size.y / F32(frame.height), time }
}

// The floor is many layers deep, so it gets fewer pixels, and looks a little out of focus.
fn Scene.draw_floor(self, edit frame: g.Frame, lens: Lens, moisture: F32) -> g.Texture {
  frame.render_to_texture(
    frame.width * 3 / 5 + 1,
    frame.height * 3 / 5 + 1,
    shading.transparent,
    (edit pass) => {
      pass.camera = lens.view
      ground.draw(edit pass, @litter, Lens { ..lens, pixel: lens.pixel * 5 / 3 }, moisture)
    },
  )
}

fn Scene.draw_trunk(
  self,
  edit pass: g.RenderPass,
  shown: Exhibit,
  touching: Hands,
  eye: Camera,
  lens: Lens,
  floor: g.Texture,
) {
  grown = shown.on_show()
  stump = Stump(grown.nodes, shown.ripeness_on_show(), grown.lean)
  fence = posts.all(grown, touching.holding(:post, eye))
  flames = fire.puffs(
    shown.embers_on_show(),
    touching.holding(:fire, eye),
    stump.radius * 0.27 + 12,
    lens.time,
  )
  stump.draw_darkness(edit pass, @square, lens)
  posts.draw_holes(edit pass, grown, floor, lens)
  stump.draw_shadow(edit pass)
  stump.draw_side(edit pass, @square, lens)
  if shown.is_looking_back() {
    @face.draw_ghost(edit pass, @square, lens, grown)
    posts.draw_ghosts(edit pass, shown.tree, grown)
  }

  posts.draw_wires(edit pass, fence, lens)
  stump.draw_bark(edit pass, @square, lens)
  @face.draw(edit pass, @square, lens, grown, F32(shown.ripeness_on_show()))
  posts.draw(edit pass, fence, lens)
  fire.draw(edit pass, flames, lens)
}

fn Scene.draw_core(
  self,
  edit pass: g.RenderPass,
  shown: Exhibit,
  eye: Camera,
  layout: Layout,
  screen: Lens,
) {
  Sample { taken, pulled_at } = shown.sample else return
  sample.draw_lines(edit pass, [taken.heading * taken.length], eye, screen)
  sample.draw_tray(edit pass, layout.tray, screen)
  seconds = F32(shown.seconds - pulled_at)
  sample.draw_rod(edit pass, @square, taken, seconds, eye, layout.slot, screen)
}
