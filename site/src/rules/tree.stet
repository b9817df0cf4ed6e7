// A tree's whole life. Other modules can change it only through the methods here.
import ./appetite { Season }
import ./edge { Node }
import ./mending
import ./plane { Point }
import ./ring { Ring }
import ./weather { Rain }

pub const lifespan = 300
pub const pith_radius = 2.5

// The share of its lean that a tree still has a year later, as its new wood props it up.
const lean_kept = 0.975

// `lean` is as in a Season.
pub type Tree {
  pub readonly seed: u16,
  pub readonly rings: List<Ring> = [],
  pub readonly nodes: List<Node>,
  pub readonly lean: Point = plane.pith,
}
  claim @rings.size <= lifespan
  // Earlier rings never change, whatever is done to the tree.
  claim every method { keeps_rings(old self, self) }

pub spec fn keeps_rings(before: Tree, after: Tree) -> Bool {
  before.rings.size <= after.rings.size
    and every year in 0..before.rings.size { identical(after.rings[year], before.rings[year]) }
}

pub fn Tree.new(seed: u16) -> Tree { Tree { seed, nodes: edge.circle(pith_radius, 16) } }

pub fn Tree.age(self) -> Size { @rings.size }

pub fn Tree.is_alive(self) -> Bool { @nodes.any(node => node.is_living()) }

pub fn Tree.is_growing(self) -> Bool { @is_alive() and @age() < lifespan }

// Adds one year's ring, unless the tree is dead or has lived its life.
pub fn Tree.grow(edit self, rain: Rain) {
  spec year = (old @rings).size
  spec grows = year < lifespan and (old @nodes).any(node => node.is_living())
  claim @rings.size == year + (if grows { 1 } else { 0 })

  // All of the year's wood is in the ring, and none of it is on a dead part of the edge.
  claim if grows {
    @rings[year].grains.sum(grain => grain.wood) == (old self).wood_for(rain)
  }

  claim if grows { @rings[year].lies_on(old @nodes) }

  if not @is_growing() { return }
  laid = Ring(@nodes, @wood_for(rain), Season { seed: @seed, age: u16(@age()), rain, lean: @lean })
  @nodes = mending.respaced(mending.untangled(outside_of(laid, @nodes)).nodes)
  @rings.push(laid)
  @lean *= lean_kept
}

pub fn Tree.wood_for(self, rain: Rain) -> u32 {
  weather.wood_for(
    u16(@age()),
    rain,
    u16(edge.living_length(@nodes).ceil().to_int_clamped(1, 65_535)),
  )
}

// Moves each node to the outside of its new wood. Bark thickens with the trunk, but it's thin on
// the young wood beside a wound.
fn outside_of(laid: Ring, nodes: [Node]) -> List<Node> {
  thickest = 1.2 + edge.radius(nodes).pow(0.8) * 0.3
  from_wounds = edge.distances_from_wounds(nodes)
  barks = edge.blurred(nodes.map(node => node.bark), 1)
  List.filled_by(nodes.size, i => {
    bark = min(barks[i] + 0.8, min(thickest, from_wounds[i] * 0.14))
    Node { ..nodes[i], at: laid.grains[i].outer, was: nodes[i].at, bark }
  })
}

// Tips the tree, which then slowly rights itself.
pub fn Tree.push(edit self, lean: Point) {
  if @is_growing() { @lean = plane.limited(lean, 1.0) }
}
