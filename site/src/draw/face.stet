// The sawn face: all of a tree's rings and scars, as they're kept on the GPU.
import gpu
import graphics as g
import shading { Quad, Vec2, vec2 }
import ../rules/tree { Tree }
import ./lens { Lens }
import ./scars { Streak }
import ./wood { Band }

// `bands` has a band for each ring of the tree that grew from `seed`, and `marks` has the first
// `scar_count` of its scars, by year.
pub type Face {
  seed: u16,
  bands: List<Band> = [],
  marks: Map<Int, gpu.Buffer<Streak>> = Map(),
  scar_count: Size = 0,
}

pub fn Face.new(seed: u16) -> Face { Face { seed } }

// Rings and scars never change, so only the new ones have to be sent.
pub fn Face.catch_up(edit self, grown: Tree) {
  if grown.seed != @seed { self = Face(grown.seed) }
  for year in @bands.size..grown.age() { @bands.push(Band(grown.rings[year], year)) }
  for year in Set.of(grown.scars[@scar_count..].map(scar => scar.year)) {
    @marks[year] = scars.streaks(grown.scars.filter(scar => scar.year == year))
  }

  @scar_count = grown.scars.size
}

// Draws the face as far out as `grown`, which may be the tree of an earlier year. The newest ring
// is drawn first, so that neither it nor a scar can cover an earlier one.
pub fn Face.draw(
  self,
  edit pass: g.RenderPass,
  square: g.Mesh<Vec2>,
  lens: Lens,
  grown: Tree,
  ripeness: F32,
) {
  newest = grown.age() - 1
  for year, band in reverse @bands[..grown.age()] {
    if year == newest and grown.scars.size < @scar_count {
      // This year's marks include any seam that the next ring made.
      scars.draw(edit pass, scars.streaks(grown.scars.filter(scar => scar.year == year)), lens)
    } else if @marks.get(year) is some(marks) {
      scars.draw(edit pass, marks, lens)
    }

    band.draw(edit pass, square, lens, if year == newest { ripeness } else { 1 })
  }

  draw_pith(edit pass, lens)
}

// The wood that came after `grown`.
pub fn Face.draw_ghost(
  self,
  edit pass: g.RenderPass,
  square: g.Mesh<Vec2>,
  lens: Lens,
  grown: Tree,
) {
  for band in @bands[grown.age()..] { band.draw_ghost(edit pass, square, lens) }
}

fn draw_pith(edit pass: g.RenderPass, lens: Lens) {
  pass.draw_quads(
    gpu.Buffer.of([F32(tree.pith_radius)]),
    :alpha,
    radius => Quad.square(vec2(0, 0), radius + lens.pixel),
    (pixel, radius) => {
      at = pixel.position_2d()
      (wood.pith_brown * (1 + lens.speckle(at, 0.3))).with_alpha(
        lens.coverage(radius - at.length())
      )
    },
  )
}
