// Trees for the other tests to look at.
import ./edge { Node }
import ./plane { Point, Segment, point }
import ./tree { Tree }
import ./weather { Rain }

pub fn grow_for(edit grown: Tree, years: Int, rain: Rain = 50) {
  for _ in 0..years { grown.grow(rain) }
}

pub fn aged(seed: u16, years: Int) -> Tree {
  var grown = Tree(seed)
  grow_for(edit grown, years)
  grown
}

// The tree of `visitor.arrive_in_1823`, if it's grown to an age of 97.
pub fn eventful(age: Int) -> Tree {
  var grown = Tree(1)
  for year in 1727..1727 + age {
    grown.grow(weather.rainfall(if 1782 <= year <= 1787 { 0 } else { 50 }, 1, grown.age()))
    match year {
      1757 => grown.scorch(point(1.0, 0.0))
      1769 => grown.press_post(point(0.0, -1.0))
      1787 => grown.push(point(-0.7, 0.0))
      else => {}
    }
  }

  grown
}

// The first tree in this year, with a post on its right since 1757, which may have been pulled.
pub fn fenced_in_1757(until: Int, pulled_in: Int? = none) -> Tree {
  var grown = Tree(1)
  for year in 1727..=until {
    grown.grow(weather.rainfall(50, 1, grown.age()))
    if year == 1757 { grown.press_post(point(1.0, 0.0)) }
    if year == pulled_in { Act.pull_post.apply(edit grown, point(1.0, 0.0)) }
  }

  grown
}

// How far the wood extends in one direction.
pub fn reach(grown: Tree, toward: Point) -> F64 {
  grown.nodes.map(node => node.at.dot(toward)).max() else 0.0
}

pub type Act = push | scorch | press_post | pull_post
pub type Pause = Int where 0 <= it <= 8

// Something that a visitor does on one side, and the years that then pass.
pub data Deed { act: Act, side: u8, years: Pause, rain: Rain }

pub fn Deed.act_on(self, edit grown: Tree) {
  @act.apply(edit grown, plane.heading(F64(@side) * 0.4))
}

pub fn Deed.play_out(self, edit grown: Tree) {
  @act_on(edit grown)
  grow_for(edit grown, @years, rain: @rain)
}

// A flame on each of these sides leaves no living edge.
pub const all_round = List.filled_by(13, step => plane.heading(F64(step) * 0.5))

pub const arrows = [point(1.0, 0.0), point(0.0, 1.0), point(-1.0, 0.0), point(0.0, -1.0)]

pub fn Act.apply(self, edit grown: Tree, toward: Point) {
  match self {
    :push => grown.push(toward)
    :scorch => grown.scorch(toward)
    :press_post => grown.press_post(toward)
    // A random side seldom has a post on it, so this takes the nearest.
    :pull_post => if grown.posts.max_by(post => post.normalize_or_zero().dot(toward))
        is some(post) {
      grown.pull_post(post)
    }
  }
}

// A tree of this age, after these deeds.
pub fn treated(seed: u16, deeds: [Deed], age: Int = 8) -> Tree {
  var grown = aged(seed, age)
  for deed in deeds { deed.play_out(edit grown) }
  grown
}

// Whether a point is inside a polygon, by counting the sides to its right.
pub fn encloses(corners: [Point], at: Point) -> Bool {
  var is_inside = false
  for i, a in corners {
    b = corners[(i + 1) % corners.size]
    if (a.y > at.y) != (b.y > at.y) and at.x < a.x + (b.x - a.x) * (at.y - a.y) / (b.y - a.y) {
      is_inside = not is_inside
    }
  }

  is_inside
}

// How many separate runs of dead nodes have living ones on both sides.
pub fn wound_count(nodes: [Node]) -> Int {
  var count = 0
  for i, node in nodes {
    if node.is_living() and not nodes[edge.next(i, nodes.size)].is_living() { count += 1 }
  }

  count
}

pub fn stretches(nodes: [Node]) -> List<Segment> {
  List.filled_by(nodes.size, i => edge.stretch(nodes, i))
}

pub fn dead_stretches(nodes: [Node]) -> List<Segment> {
  var found = List<Segment>()
  for i, side in stretches(nodes) {
    if not nodes[i].is_living() and not nodes[(i + 1) % nodes.size].is_living() { found.push(side) }
  }

  found
}

pub fn distance_to(side: Segment, at: Point) -> F64 {
  run = side.to - side.from
  if run.dot(at - side.from) > 0.0 and run.dot(at - side.to) < 0.0 {
    run.cross(at - side.from).abs() / run.length()
  } else {
    min(plane.distance(side.from, at), plane.distance(side.to, at))
  }
}

// It compares only the stretches that overlap from left to right, so it's quick enough for each
// year.
pub fn crosses_itself(nodes: [Node]) -> Bool {
  sides = stretches(nodes).sorted_by(side => min(side.from.x, side.to.x))
  for i, a in sides {
    for b in sides[i + 1..] {
      if min(b.from.x, b.to.x) > max(a.from.x, a.to.x) { break }
      if straddles(a, b) and straddles(b, a) { return true }
    }
  }

  false
}

fn straddles(side: Segment, line: Segment) -> Bool {
  run = line.to - line.from
  run.cross(side.from - line.from) * run.cross(side.to - line.from) < 0.0
}

// Where the edge touches itself, a junction may stand in for a node, give or take some rounding.
pub fn is_on_edge(nodes: [Node], at: Point) -> Bool {
  List.filled_by(nodes.size, i => edge.stretch(nodes, i)).any(side => {
    plane.distance(side.from, at) + plane.distance(at, side.to) < side.length() + 1e-6
  })
}

pub fn expect_no_dead_wood_uncovered(before: [Node], after: [Node]) {
  // A dead node that has left the edge has been grown over.
  outline = after.map(node => node.at)
  for corpse in before.filter(node => not node.is_living()) {
    expect outline.has(corpse.at) or encloses(outline, corpse.at) or is_on_edge(after, corpse.at)
  }

  // The same goes for the wood between two dead nodes: it's still dead, or it has been covered.
  still_dead = dead_stretches(after)
  for side in dead_stretches(before) {
    middle = side.from.mix(side.to, 0.5)
    expect still_dead.any(other => distance_to(other, middle) < 0.001) or encloses(outline, middle)
  }
}
