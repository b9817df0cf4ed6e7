// Trees for the other tests to look at.
import ./edge { Node }
import ./plane { Point }
import ./tree { Tree }
import ./weather { Rain }

pub fn grow_for(edit grown: Tree, years: Int, rain: Rain = 50) {
  for _ in 0..years { grown.grow(rain) }
}

pub fn aged(seed: u16, years: Int) -> Tree {
  var grown = Tree(seed)
  grow_for(edit grown, years)
  grown
}

// How far the wood extends in one direction.
pub fn reach(grown: Tree, toward: Point) -> F64 {
  grown.nodes.map(node => node.at.dot(toward)).max() else 0.0
}

pub type Act = push | scorch | press_post
pub type Pause = Int where 0 <= it <= 8

// Something that a visitor does on one side, and the years that then pass.
pub data Deed { act: Act, side: u8, years: Pause, rain: Rain }

pub fn Deed.act_on(self, edit grown: Tree) {
  toward = plane.heading(F64(@side) * 0.4)
  match @act {
    :push => grown.push(toward)
    :scorch => grown.scorch(toward)
    :press_post => grown.press_post(toward)
  }
}

// Whether a point is inside a polygon, by counting the sides to its right.
pub fn encloses(corners: [Point], at: Point) -> Bool {
  var is_inside = false
  for i, a in corners {
    b = corners[(i + 1) % corners.size]
    if (a.y > at.y) != (b.y > at.y) and at.x < a.x + (b.x - a.x) * (at.y - a.y) / (b.y - a.y) {
      is_inside = not is_inside
    }
  }

  is_inside
}

// How many separate runs of dead nodes have living ones on both sides.
pub fn wound_count(nodes: [Node]) -> Int {
  var count = 0
  for i, node in nodes {
    if node.is_living() and not nodes[edge.next(i, nodes.size)].is_living() { count += 1 }
  }

  count
}
