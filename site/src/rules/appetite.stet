// How much of the year's wood each place on the edge asks for. All of the trunk's shapes come from
// here.
import ./edge { Node, Shape }
import ./plane { Point, ease }
import ./share { Bid }
import ./weather { Rain }

// `lean` points the way that the tree tips, and is 1 long when it's tipped as far as it goes.
pub data Season { seed: u16, age: u16, rain: Rain, lean: Point }

pub fn bids(nodes: [Node], shapes: [Shape], season: Season) -> List<Bid> {
  claim result.size == nodes.size
  claim every i in 0..nodes.size { result[i].is_living == nodes[i].is_living() }

  from_wounds = edge.distances_from_wounds(nodes)
  List.filled_by(nodes.size, i => {
    wanted = vigor(nodes[i].at, season) * propping(strain(nodes[i].at, season))
      * healing(nodes[i].at, shapes[i], from_wounds[i]) * filling(shapes[i])
    appetite = (wanted * shapes[i].span * 1000.0).to_int_clamped(0, 1_000_000)
    Bid { is_living: nodes[i].is_living(), appetite: u32(appetite) }
  })
}

// A pine props itself up from below, so this is positive on the side that it leans toward.
pub fn strain(at: Point, season: Season) -> F64 { at.normalize_or_zero().dot(season.lean) }

// How many times the usual wood a place under this strain asks for.
pub fn propping(strained: F64) -> F64 { 1.0 + 0.8 * strained }

// Roots and branches feed some sides better than others, and that shifts over the years. In a hard
// drought the worst fed sides get nothing at all, and their ring is missing.
fn vigor(at: Point, season: Season) -> F64 {
  (angle, age) = (at.y.atan2(at.x), F64(season.age))
  var fed = 1.0
  for (lobes, depth, years) in [(2, 0.1, 50.0), (3, 0.08, 20.0), (5, 0.1, 12.0), (11, 0.09, 9.0)] {
    fed += depth
      * (angle * F64(lobes) + 8.0 * weather.drift(Int(season.seed) + lobes, age / years)).sin()
  }

  thirst = 0.88 * ease(18.0, 2.0, F64(season.rain))
  max(fed - thirst, 0.0)
}

// Growth stops at a wound's margin, and is fastest just behind it. So the wood there rolls forward
// like a wave, and comes down on the dead face. The front of a lip, which faces sideways or back
// toward the pith, is far from the sap and grows more slowly.
fn healing(at: Point, shape: Shape, from_wound: F64) -> F64 {
  facing = shape.outward.dot(at.normalize_or_zero())
  swelling = 1.0 + 0.9 * (from_wound / -45.0).exp()
  ease(-2.0, 12.0, from_wound) * swelling * (0.55 + 0.45 * ease(0.0, 1.0, facing))
}

// Hollows fill faster than bulges grow, so an old scar is smoothed over in the end.
fn filling(shape: Shape) -> F64 { 1.0 - (shape.bend * 5.0).clamp(-0.8, 0.15) }
