// A tree's whole life. Other modules can change it only through the methods here.
import ./appetite { Season }
import ./bore
import ./edge { Node }
import ./fence_post
import ./fencing
import ./healing
import ./mending
import ./plane { Point, Segment }
import ./ring { Ring }
import ./weather { Rain }
import ./wounds

pub const lifespan = 300
pub const pith_radius = 2.5

// The share of its lean that a tree still has a year later, as its new wood props it up.
const lean_kept = 0.975

// A lean of less than this leaves no mark that's worth a label.
pub const slight_lean = 0.15

pub type Happening = lean | fire | post | pulled | healed

// An event's year is the number of the last ring that was laid before it, counted from 0.
pub data Event { year: Int, happening: Happening }

// A line that stays in the wood: the char of a fire, or bark that was caught between two lips.
// It lies just outside the ring of its year.
pub data Scar { year: Int, along: Segment, is_char: Bool }

// What a tree was like just before a ring was laid. Its record only gets longer, so it's enough to
// know how long each part was. A scar's own year won't do, since a seam is made a year after it.
// The ring itself has the posts that were standing.
data Winter {
  nodes: List<Node>,
  lean: Point,
  hole_count: Size,
  event_count: Size,
  scar_count: Size,
}

// `lean` is as in a Season. `posts` has those that are standing, and `holes` has where the pulled
// ones stood. `winters` has the one before each ring.
pub type Tree {
  pub readonly seed: u16,
  pub readonly rings: List<Ring> = [],
  pub readonly nodes: List<Node>,
  pub readonly lean: Point = plane.zero,
  pub readonly posts: List<Point> = [],
  pub readonly holes: List<Point> = [],
  pub readonly events: List<Event> = [],
  pub readonly scars: List<Scar> = [],
  winters: List<Winter> = [],
}
  claim @rings.size <= lifespan
  claim @winters.size == @rings.size
  claim every winter in @winters {
    winter.hole_count <= @holes.size
      and winter.event_count <= @events.size
      and winter.scar_count <= @scars.size
  }
  claim every later in 0..@winters.size {
    every earlier in 0..later {
      @winters[earlier].hole_count <= @winters[later].hole_count
        and @winters[earlier].event_count <= @winters[later].event_count
        and @winters[earlier].scar_count <= @winters[later].scar_count
    }
  }
  // Posts never overlap.
  claim fence_post.are_apart(@posts) and every laid in @rings { fence_post.are_apart(laid.posts) }
  // Earlier rings never change, whatever is done to the tree. Nor does the rest of its record.
  claim every method { keeps_history(old self, self) }
  claim every method except [pull_post] { keeps_posts(old self, self) }

pub spec fn keeps_history(before: Tree, after: Tree) -> Bool {
  after.seed == before.seed
    and only_adds(before.rings, after.rings)
    and only_adds(before.scars, after.scars)
    and only_adds(before.holes, after.holes)
    and (after.holes.size > before.holes.size or only_adds(before.posts, after.posts))
    and only_adds(before.events, after.events)
    and only_adds(before.winters, after.winters)
}

pub spec fn keeps_posts(before: Tree, after: Tree) -> Bool {
  only_adds(before.posts, after.posts) and identical(after.holes, before.holes)
}

// No post is new, and every one still stands, except perhaps this one.
pub spec fn keeps_other_posts(before: Tree, after: Tree, pulled: Point?) -> Bool {
  (every post in after.posts { before.has_post(post) })
    and every post in before.posts { pulled == post or after.has_post(post) }
}

spec fn Tree.has_post(self, post: Point) -> Bool {
  any other in @posts { identical(other, post) }
}

spec fn only_adds<T>(before: [T], after: [T]) -> Bool {
  before.size <= after.size and every i in 0..before.size { identical(after[i], before[i]) }
}

pub fn Tree.new(seed: u16) -> Tree { Tree { seed, nodes: edge.circle(pith_radius, 16) } }

pub fn Tree.age(self) -> Size { @rings.size }

pub fn Tree.is_alive(self) -> Bool { @nodes.any(node => node.is_living()) }

pub fn Tree.is_growing(self) -> Bool { @is_alive() and @age() < lifespan }

// The tree as it last stood when it had this many rings, after all that was done to it then.
pub fn Tree.at_age(self, age: Size) -> Tree {
  require age < @age()
  claim result.age() == age

  winter = @winters[age]
  Tree {
    seed: @seed,
    rings: @rings[..age],
    nodes: winter.nodes,
    lean: winter.lean,
    posts: @rings[age].posts,
    holes: @holes[..winter.hole_count],
    events: @events[..winter.event_count],
    scars: @scars[..winter.scar_count],
    winters: @winters[..age],
  }
}

// `grow` claims that `at_age` gives the tree that it began with, and this says that nothing which
// happens later can alter that.
pub proof fn past_stays(before: Tree, after: Tree, age: Size) {
  require keeps_history(before, after) and age < before.age()
  claim identical(after.at_age(age), before.at_age(age))
}

// Adds one year's ring, unless the tree is dead or has lived its life.
pub fn Tree.grow(edit self, rain: Rain) {
  spec year = (old @rings).size
  spec grows = year < lifespan and (old @nodes).any(node => node.is_living())
  claim @rings.size == year + (if grows { 1 } else { 0 })

  // The year that has just ended can be had again, exactly as it was left.
  claim if grows { identical(@at_age(year), old self) }

  // All of the year's wood is in the ring, and none of it is on a dead part of the edge.
  claim if grows {
    @rings[year].grains.sum(grain => grain.wood) == (old self).wood_for(rain)
  }

  claim if grows { @rings[year].lies_on(old @nodes) }
  claim if grows {
    follows(old @nodes, @rings[year], @posts, @nodes)
  } else {
    identical(self, old self)
  }

  // A tree that had no wound records nothing, and one whose last wound closes records that.
  claim if wounds.is_unhurt(old @nodes) { identical(@events, old @events) }
  claim if wounds.is_unhurt(@nodes) and not wounds.is_unhurt(old @nodes) {
    @events.has(Event { year, happening: :healed })
  }

  if not @is_growing() { return }
  season = Season { seed: @seed, age: u16(@age()), rain, lean: @lean }
  laid = Ring(@nodes, @wood_for(rain), season, posts: @posts)
  moved = outside_of(laid, @nodes).map(node => wounds.pinched(node, @posts))
  @winters.push(Winter {
    nodes: @nodes,
    lean: @lean,
    hole_count: @holes.size,
    event_count: @events.size,
    scar_count: @scars.size,
  })

  @rings.push(laid)
  @move_edge(moved)
  @lean *= lean_kept
}

// The edge is carried to the outside of its ring, respaced and untangled. None of the three brings
// a dead node to life, and a node that's carried up against a post dies there.
spec fn follows(before: [Node], laid: Ring, posts: [Point], after: [Node]) -> Bool {
  any moved: List<Node> {
    is_carried(before, laid, posts, moved) and is_mending(moved, after)
  }
}

spec fn is_mending(moved: [Node], after: [Node]) -> Bool {
  any spaced: List<Node> {
    mending.is_respacing(moved, spaced) and mending.is_untangling(spaced, after)
  }
}

spec fn is_carried(before: [Node], laid: Ring, posts: [Point], after: [Node]) -> Bool {
  after.size == before.size and after.size == laid.grains.size and every i in 0..before.size {
    identical(after[i].at, laid.grains[i].outer)
      and (before[i].is_living() or identical(after[i].health, before[i].health))
      and not wounds.lives_against(after[i], posts)
  }
}

fn Tree.move_edge(edit self, moved: [Node]) {
  claim identical(@rings, old @rings) and identical(@winters, old @winters)
  claim is_mending(moved, @nodes)
  claim if wounds.is_unhurt(old @nodes) { identical(@events, old @events) }
  claim if wounds.is_unhurt(@nodes) and not wounds.is_unhurt(old @nodes) {
    @events.has(Event { year: @rings.size - 1, happening: :healed })
  }

  // Dropping a node can tangle the edge too, so untangling comes last.
  mended = mending.untangled(mending.respaced(moved))
  for along in mended.seams {
    @scars.push(Scar { year: @rings.size - 2, along, is_char: false })
  }

  if healing.has_closed(@nodes, mended.nodes) { @record(:healed) }
  @nodes = mended.nodes
}

// However long a visitor keeps at something, it's one event for that year.
fn Tree.record(edit self, happening: Happening) {
  event = Event { year: @age() - 1, happening }
  if not @events.has(event) { @events.push(event) }
}

pub fn Tree.wood_for(self, rain: Rain) -> u32 {
  weather.wood_for(
    u16(@age()),
    rain,
    u16(edge.living_length(@nodes).ceil().to_int_clamped(1, 65_535)),
  )
}

// Moves each node to the outside of its new wood. Bark thickens with the trunk, but it's thin on
// the young wood beside a wound.
fn outside_of(laid: Ring, nodes: [Node]) -> List<Node> {
  thickest = 1.2 + edge.radius(nodes).pow(0.8) * 0.3
  from_wounds = edge.distances_from_wounds(nodes)
  barks = edge.blurred(nodes.map(node => node.bark), 1)
  List.filled_by(nodes.size, i => {
    bark = min(barks[i] + 0.8, min(thickest, from_wounds[i] * 0.14))
    Node { ..nodes[i], at: laid.grains[i].outer, was: nodes[i].at, bark }
  })
}

// Tips the tree, which then slowly rights itself.
pub fn Tree.push(edit self, lean: Point) {
  claim identical(self, Tree { ..old self, lean: @lean, events: @events })

  if not @is_growing() { return }
  @lean = plane.limited(lean, 1.0)
  if @lean.length() > slight_lean { @record(:lean) }
}

// Burns the side that faces `toward`.
pub fn Tree.scorch(edit self, toward: Point) {
  claim wounds.only_kills(old @nodes, @nodes)

  if not @is_growing() { return }
  after = wounds.burned(@nodes, toward)
  for i in 0..after.size {
    if edge.stretch_health(after, i) != edge.stretch_health(@nodes, i) {
      @scars.push(Scar { year: @rings.size - 1, along: edge.stretch(after, i), is_char: true })
    }
  }

  if after != @nodes { @record(:fire) }
  @nodes = after
}

// Where a post that's pressed from this side would stand, if the tree would take it.
pub fn Tree.place_for_post(self, toward: Point) -> Point? {
  if @is_growing() { fencing.resting_place(@nodes, @rings, @posts, toward) } else { none }
}

// Sets a fence post against the side that faces `toward`, if there's room for one.
pub fn Tree.press_post(edit self, toward: Point) {
  claim wounds.only_kills(old @nodes, @nodes)
  claim every i in (old @posts).size..@posts.size { fencing.stops_short(@posts[i], toward, @rings) }
  claim if (old self).place_for_post(toward) is some(place) {
    identical(@posts, old @posts + [place])
  } else {
    identical(self, old self)
  }

  post = @place_for_post(toward) else return
  @nodes = wounds.bruised(@nodes, post)
  @posts.push(post)
  @record(:post)
}

// Whether the trunk has closed all round this post.
pub fn Tree.has_swallowed(self, post: Point) -> Bool { bore.is_inside(@nodes, post) }

// The outermost post on the line from the pith with this heading.
pub fn Tree.post_toward(self, heading: Point) -> Point? {
  @posts
    .filter(post => post.dot(heading) > 0.0 and fence_post.through_post(heading, post) is not none)
    .max_by(post => post.dot(heading))
}

// Takes out the post that stands here, unless it's swallowed. What it crushed stays dead.
pub fn Tree.pull_post(edit self, post: Point) {
  spec before = old self
  claim identical(self, Tree { ..before, posts: @posts, holes: @holes, events: @events })
  claim keeps_other_posts(before, self, post)
  claim if before.posts.find(post) is some(i)
      and before.is_growing()
      and not before.has_swallowed(before.posts[i]) {
    identical(@posts, before.posts[..i] + before.posts[i + 1..])
      and identical(@holes, before.holes + [before.posts[i]])
      and @events.has(Event { year: @age() - 1, happening: :pulled })
  } else {
    identical(self, before)
  }

  // Whichever post is asked for, none is torn out of wood that has closed round it.
  claim every stood in before.posts {
    if before.has_swallowed(stood) { @has_post(stood) }
  }

  index = @posts.find(post) else return
  if not @is_growing() or @has_swallowed(@posts[index]) { return }
  @holes.push(@posts.remove(index))
  @record(:pulled)
}
