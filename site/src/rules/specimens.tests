// Trees for the other tests to look at.
import ./plane { Point }
import ./tree { Tree }
import ./weather { Rain }

pub fn grow_for(edit grown: Tree, years: Int, rain: Rain = 50) {
  for _ in 0..years { grown.grow(rain) }
}

pub fn aged(seed: u16, years: Int) -> Tree {
  var grown = Tree(seed)
  grow_for(edit grown, years)
  grown
}

// How far the wood extends in one direction.
pub fn reach(grown: Tree, toward: Point) -> F64 {
  grown.nodes.map(node => node.at.dot(toward)).max() else 0.0
}
