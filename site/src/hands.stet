// What visitors' fingers do to the exhibit. Several can be on the table at once, and each keeps the
// tool that it came down with.
import ./camera { Camera }
import ./exhibit { Exhibit }
import ./keyboard { Keyboard }
import ./rules/edge
import ./rules/plane { Point }
import ./rules/tree
import ./rules/wounds
import ./tools { Tool }

// However small a post looks, a finger holds it from this many pixels off its center.
const grip_reach = 24.0

// A finger that holds a post has to lift this many pixels from where it came down to pull it.
const pull_length = 48.0

// A finger is on the glass and not on the wood, which may move under it.
pub data Finger { tool: Tool, pixel: Point, grip: Grip? = none }

// The post that a finger came down on, and the pixel where it did. `post` is none once someone else
// has pulled it, since another may then stand in the very same place.
pub data Grip { post: Point?, start: Point }

// `year_finger` is the one that's sliding along the slider or the core. It loses its place to
// anyone who chooses after it, so that a finger that rests there can't keep the table in the past.
pub type Hands {
  pub readonly fingers: Map<Int, Finger> = Map(),
  pub readonly can_see: Bool,
  keys: Keyboard,
  year_finger: Int? = none,
}
  // No finger is kept through an outage, so none can act when it's over.
  claim @can_see or @fingers.is_empty()
  claim every method except [lose_sight, gain_sight] { @can_see == old @can_see }

// While an earlier year is on show, no finger holds a tool that could change the tree.
spec fn is_safe(touching: Hands, shown: Exhibit) -> Bool {
  not shown.is_looking_back()
    or every _, finger in touching.fingers { not finger.tool.changes_tree() }
}

// Hands that were safe still are, and they haven't changed a tree that was being looked back at.
spec fn spares_past(were: Hands, was: Exhibit, touching: Hands, shown: Exhibit) -> Bool {
  if is_safe(were, was) {
    is_safe(touching, shown) and (not was.is_looking_back() or identical(shown.tree, was.tree))
  }
}

// A key that's down while the trunk is out of sight has to come up before it does anything.
pub fn Hands.new(can_see: Bool = true) -> Hands {
  Hands { can_see, keys: Keyboard(may_repeat: can_see) }
}

pub fn Hands.lose_sight(edit self, edit shown: Exhibit) {
  claim not @can_see and identical(shown.tree, old shown.tree)

  self = Hands(can_see: false)
  shown.release_time()
}

pub fn Hands.gain_sight(edit self) { @can_see = true }

// The places on the sawn face that are under the fingers which hold this tool, and not a post.
pub fn Hands.holding(self, tool: Tool, eye: Camera) -> List<Point> {
  @fingers.values()
    .filter(finger => finger.tool == tool and finger.grip is none)
    .map(finger => eye.to_face(finger.pixel))
}

pub fn Hands.held_posts(self) -> List<Point> {
  @fingers.values().filter_map(finger => finger.grip?.post)
}

pub fn Hands.press(edit self, edit shown: Exhibit, eye: Camera, id: Int, tool: Tool, pixel: Point) {
  claim tree.keeps_history(old shown.tree, shown.tree)
  claim tree.keeps_posts(old shown.tree, shown.tree)
  claim @can_see or identical(shown, old shown)
  claim spares_past(old self, old shown, self, shown)

  // One touch gives anyone the present, and its finger isn't kept.
  claim if @can_see and tool.changes_tree() and (old shown).is_looking_back() {
    not shown.is_looking_back() and @year_finger is none and identical(@fingers, old @fingers)
  }

  // A finger holds a post only by coming down on it, or within 24 pixels, with Fence post.
  claim identical(@fingers, old @fingers)
    or if @fingers.get(id)?.grip is some(grip) {
      tool == :post and identical(grip.start, pixel) and is_on_post(eye, pixel, grip.post)
    }

  if not @can_see { return }
  if tool.changes_tree() and shown.is_looking_back() {
    @return_to_present(edit shown)
    return
  }

  grip = if tool == :post { grip_at(shown.tree.posts, eye, pixel) } else { none }
  @fingers[id] = Finger { tool, pixel, grip }
  @slide(edit shown, eye, id, pixel)
}

spec fn is_on_post(eye: Camera, pixel: Point, held: Point?) -> Bool {
  post = held else return false
  plane.distance(eye.to_screen(post), pixel) <= max(30.0 * eye.scale(), 24.0)
}

fn grip_at(posts: [Point], eye: Camera, pixel: Point) -> Grip? {
  post = try posts.min_by(one => plane.distance(eye.to_screen(one), pixel))
  reach = max(wounds.post_radius * eye.scale(), grip_reach)
  if plane.distance(eye.to_screen(post), pixel) <= reach {
    Grip { post, start: pixel }
  } else {
    none
  }
}

pub fn Hands.slide(edit self, edit shown: Exhibit, eye: Camera, id: Int, pixel: Point) {
  claim tree.keeps_history(old shown.tree, shown.tree)
  claim tree.keeps_posts(old shown.tree, shown.tree)
  claim identical(@fingers.get(id)?.grip, (old @fingers).get(id)?.grip)
  claim (old @fingers).has(id) or (identical(shown, old shown) and identical(self, old self))
  claim spares_past(old self, old shown, self, shown)

  finger = @fingers.get(id) else return
  (from, at) = (eye.to_face(finger.pixel), eye.to_face(pixel))
  radius = edge.radius(shown.tree.nodes)
  shown.hold_time()
  match finger.tool {
    :fire => if not is_near_pith(shown.tree.nodes, at) { shown.scorch(at) }
    :lean => if at != from {
      shown.push(shown.tree.lean + (at - from) / (radius + 30.0) * 1.5)
    }
    :core | :post | :look => {}
  }

  @fingers[id] = Finger { ..finger, pixel }
}

// Here the smallest slip would carry a flame all the way round. A lopsided trunk's bark may be just
// as near, and that has to burn.
fn is_near_pith(nodes: [edge.Node], at: Point) -> Bool {
  at.length() <= edge.radius(nodes) / 3.0
    and nodes.all(node => at.length() <= plane.distance(at, node.at))
}

pub fn Hands.lift(edit self, edit shown: Exhibit, eye: Camera, id: Int) {
  claim tree.keeps_history(old shown.tree, shown.tree)
  claim @fingers.is_empty() or shown.is_held() == (old shown).is_held()
  claim (old @fingers).has(id) or identical(shown, old shown)
  claim spares_past(old self, old shown, self, shown)

  // A finger that holds a post sets none, and pulls no other. It pulls that one only if it has come
  // 48 pixels, and no other finger pulls any.
  claim if (old @fingers).get(id) is some(lifted) and lifted.grip is some(grip) {
    tree.keeps_other_posts(old shown.tree, shown.tree, grip.post)
      and (plane.distance(grip.start, lifted.pixel) >= 48.0
        or identical(shown.tree, old shown.tree))
  } else {
    tree.keeps_posts(old shown.tree, shown.tree)
  }

  finger = @fingers.get(id) else return
  match finger.tool {
    :core => shown.pull_core(eye.to_face(finger.pixel))
    :post if finger.grip is none => shown.press_post(eye.to_face(finger.pixel))
    :post => if finger.pulled_post() is some(post) { @pull(edit shown, post) }
    else => {}
  }

  @forget(edit shown, id)
}

// The post that this finger would pull if it were lifted now.
fn Finger.pulled_post(self) -> Point? {
  grip = try @grip
  if plane.distance(grip.start, @pixel) >= pull_length { grip.post } else { none }
}

fn Hands.pull(edit self, edit shown: Exhibit, post: Point) {
  shown.pull_post(post)
  if shown.tree.posts.has(post) { return }
  for _, edit finger in @fingers {
    if edit finger.grip is some(grip) and grip.post == post { grip.post = none }
  }
}

// For a touch that the browser has taken over, which shouldn't leave a post behind.
pub fn Hands.forget(edit self, edit shown: Exhibit, id: Int) {
  claim tree.keeps_history(old shown.tree, shown.tree)
  claim @fingers.is_empty() or shown.is_held() == (old shown).is_held()
  claim spares_past(old self, old shown, self, shown)

  _ = @fingers.swap_remove(id)
  if @fingers.is_empty() { shown.release_time() }
}

pub fn Hands.press_key(
  edit self,
  edit shown: Exhibit,
  tool: Tool,
  side: Point,
  is_repeat: Bool,
  has_shift: Bool = false,
) {
  claim tree.keeps_history(old shown.tree, shown.tree)
  claim @can_see or identical(shown, old shown)
  claim spares_past(old self, old shown, self, shown)

  // Only a fresh press with Shift and Fence post pulls a post, and that sets none.
  claim if tool == :post and has_shift and not is_repeat {
    tree.keeps_other_posts(old shown.tree, shown.tree, (old shown.tree).post_toward(side))
  } else {
    tree.keeps_posts(old shown.tree, shown.tree)
  }

  if not @can_see { return }
  match @keys.press(tool, shown.is_looking_back(), is_repeat, has_shift) {
    :nothing => {}
    :return_to_present => @return_to_present(edit shown)
    :use_tool => keyboard.use_on_side(edit shown, tool, side)
    :pull_post => if shown.tree.post_toward(side) is some(post) {
      shown.make_ready()
      @pull(edit shown, post)
    }
  }
}

fn Hands.return_to_present(edit self, edit shown: Exhibit) {
  @let_go_of_year()
  shown.return_to_present()
}

// Nobody may change the tree unseen, so an earlier year lets go of any key or finger that could.
pub fn Hands.choose_year(edit self, edit shown: Exhibit, year: Size) {
  claim is_safe(self, shown) and identical(shown.tree, old shown.tree)
  claim shown.year_on_show() == min(year, shown.tree.age() - 1) and @year_finger is none

  // Nobody else loses a finger, or the hold that it has on the years.
  claim every id, finger in old @fingers {
    (finger.tool.changes_tree() and shown.is_looking_back()) or @fingers.has(id)
  }

  claim @fingers.is_empty() or shown.is_held() == (old shown).is_held()

  @let_go_of_year()
  shown.choose_year(year)
  if not shown.is_looking_back() { return }
  @keys.let_go()
  @fingers.retain((_, finger) => not finger.tool.changes_tree())
  if @fingers.is_empty() { shown.release_time() }
}

pub fn Hands.press_year(edit self, edit shown: Exhibit, id: Int, year: Size) {
  @choose_year(edit shown, year)
  @year_finger = id
}

pub fn Hands.slide_year(edit self, edit shown: Exhibit, id: Int, year: Size) {
  claim old @year_finger == id or (identical(shown, old shown) and identical(self, old self))

  if @year_finger == id { @press_year(edit shown, id, year) }
}

pub fn Hands.lift_year(edit self, id: Int) {
  if @year_finger == id { @let_go_of_year() }
}

pub fn Hands.let_go_of_year(edit self) { @year_finger = none }
