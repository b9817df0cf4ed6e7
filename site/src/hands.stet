// Everything that visitors are holding, and who has to let go when. Each touch on the trunk, arrow
// key and choice of a year comes through here, so that none changes a tree that can't be seen.
import ./camera { Camera }
import ./exhibit { Exhibit }
import ./fingers { Finger }
import ./keyboard { Keyboard }
import ./rules/plane { Point }
import ./rules/tree
import ./tools { Tool }
import ./year_finger { YearFinger }

// `fingers` has those that are on the trunk, by their pointers' ids.
pub type Hands {
  pub readonly fingers: Map<Int, Finger> = Map(),
  pub readonly can_see: Bool,
  keys: Keyboard,
  pub year_finger: YearFinger = YearFinger(),
}
  // No finger is kept through an outage, so none can act when it's over.
  claim @can_see or @fingers.is_empty()
  claim every method except [lose_sight, gain_sight] { @can_see == old @can_see }

// While an earlier year is on show, no finger holds a tool that could change the tree.
spec fn is_safe(touching: Hands, shown: Exhibit) -> Bool {
  not shown.is_looking_back()
    or every _, finger in touching.fingers { not finger.tool.changes_tree() }
}

// Hands that were safe still are, and they haven't changed a tree that was being looked back at.
spec fn spares_past(were: Hands, was: Exhibit, touching: Hands, shown: Exhibit) -> Bool {
  if is_safe(were, was) {
    is_safe(touching, shown) and (not was.is_looking_back() or identical(shown.tree, was.tree))
  }
}

// A key that's down while the trunk is out of sight has to come up before it does anything.
pub fn Hands.new(can_see: Bool = true) -> Hands {
  Hands { can_see, keys: Keyboard(may_repeat: can_see) }
}

pub fn Hands.lose_sight(edit self, edit shown: Exhibit) {
  claim not @can_see and identical(shown.tree, old shown.tree)

  self = Hands(can_see: false)
  shown.release_time()
}

pub fn Hands.gain_sight(edit self) { @can_see = true }

// The places on the sawn face that are under the fingers which hold this tool, and not a post.
pub fn Hands.holding(self, tool: Tool, eye: Camera) -> List<Point> {
  @fingers.values()
    .filter(finger => finger.tool == tool and finger.grip is none)
    .map(finger => eye.to_face(finger.pixel))
}

pub fn Hands.held_posts(self) -> List<Point> {
  @fingers.values().filter_map(finger => finger.grip?.post)
}

pub fn Hands.press(edit self, edit shown: Exhibit, eye: Camera, id: Int, tool: Tool, pixel: Point) {
  claim tree.keeps_history(old shown.tree, shown.tree)
  claim tree.keeps_posts(old shown.tree, shown.tree)
  claim @can_see or identical(shown, old shown)
  claim spares_past(old self, old shown, self, shown)

  // One touch gives anyone the present, and its finger isn't kept.
  claim if @can_see and tool.changes_tree() and (old shown).is_looking_back() {
    not shown.is_looking_back() and @year_finger.id is none and identical(@fingers, old @fingers)
  }

  // A finger holds a post only by coming down on it, or within 24 pixels, with Fence post.
  claim identical(@fingers, old @fingers)
    or if @fingers.get(id)?.grip is some(grip) {
      tool == :post and identical(grip.start, pixel) and is_on_post(eye, pixel, grip.post)
    }

  if not @can_see { return }
  if tool.changes_tree() and shown.is_looking_back() {
    @return_to_present(edit shown)
    return
  }

  @fingers[id] = Finger(tool, shown.tree.posts, eye, pixel)
  @slide(edit shown, eye, id, pixel)
}

spec fn is_on_post(eye: Camera, pixel: Point, held: Point?) -> Bool {
  post = held else return false
  plane.distance(eye.to_screen(post), pixel) <= max(30.0 * eye.scale(), 24.0)
}

pub fn Hands.slide(edit self, edit shown: Exhibit, eye: Camera, id: Int, pixel: Point) {
  claim tree.keeps_history(old shown.tree, shown.tree)
  claim tree.keeps_posts(old shown.tree, shown.tree)
  claim identical(@fingers.get(id)?.grip, (old @fingers).get(id)?.grip)
  claim (old @fingers).has(id) or (identical(shown, old shown) and identical(self, old self))
  claim spares_past(old self, old shown, self, shown)

  if edit @fingers.get(id) is some(finger) { finger.slide(edit shown, eye, pixel) }
}

pub fn Hands.lift(edit self, edit shown: Exhibit, eye: Camera, id: Int) {
  claim tree.keeps_history(old shown.tree, shown.tree)
  claim @fingers.is_empty() or shown.is_held() == (old shown).is_held()
  claim (old @fingers).has(id) or identical(shown, old shown)
  claim spares_past(old self, old shown, self, shown)

  // A finger that holds a post sets none, and pulls no other. It pulls that one only if it has come
  // 48 pixels, and no other finger pulls any.
  claim if (old @fingers).get(id) is some(lifted) and lifted.grip is some(grip) {
    tree.keeps_other_posts(old shown.tree, shown.tree, grip.post)
      and (plane.distance(grip.start, lifted.pixel) >= 48.0
        or identical(shown.tree, old shown.tree))
  } else {
    tree.keeps_posts(old shown.tree, shown.tree)
  }

  finger = @fingers.get(id) else return
  finger.lift(edit shown, eye)
  if finger.pulled_post() is some(post) { @pull(edit shown, post) }
  @let_go_of_finger(edit shown, id)
}

// Whoever else holds this post loses it too.
fn Hands.pull(edit self, edit shown: Exhibit, post: Point) {
  shown.pull_post(post)
  if shown.tree.posts.has(post) { return }
  for _, edit finger in @fingers { finger.lose_post(post) }
}

// Every touch ends here. One that's lifted has done its work first, and one that the browser has
// canceled does none, so it leaves no post behind.
pub fn Hands.let_go_of_finger(edit self, edit shown: Exhibit, id: Int) {
  claim tree.keeps_history(old shown.tree, shown.tree)
  claim @fingers.is_empty() or shown.is_held() == (old shown).is_held()
  claim spares_past(old self, old shown, self, shown)

  _ = @fingers.swap_remove(id)
  if @fingers.is_empty() { shown.release_time() }
}

pub fn Hands.press_key(
  edit self,
  edit shown: Exhibit,
  tool: Tool,
  side: Point,
  is_repeat: Bool,
  has_shift: Bool = false,
) {
  claim tree.keeps_history(old shown.tree, shown.tree)
  claim @can_see or identical(shown, old shown)
  claim spares_past(old self, old shown, self, shown)

  // Only a fresh press with Shift and Fence post pulls a post, and that sets none.
  claim if tool == :post and has_shift and not is_repeat {
    tree.keeps_other_posts(old shown.tree, shown.tree, (old shown.tree).post_toward(side))
  } else {
    tree.keeps_posts(old shown.tree, shown.tree)
  }

  if not @can_see { return }
  match @keys.press(tool, shown.is_looking_back(), is_repeat, has_shift) {
    :nothing => {}
    :return_to_present => @return_to_present(edit shown)
    :use_tool => keyboard.use_on_side(edit shown, tool, side)
    :pull_post => if shown.tree.post_toward(side) is some(post) {
      shown.make_ready()
      @pull(edit shown, post)
    }
  }
}

fn Hands.return_to_present(edit self, edit shown: Exhibit) {
  @year_finger.let_go()
  shown.return_to_present()
}

// Nobody may change the tree unseen, so an earlier year lets go of any key or finger that could.
pub fn Hands.choose_year(edit self, edit shown: Exhibit, year: Size) {
  claim is_safe(self, shown) and identical(shown.tree, old shown.tree)
  claim shown.year_on_show() == min(year, shown.tree.age() - 1) and @year_finger.id is none

  // Nobody else loses a finger, or the hold that it has on the years.
  claim every id, finger in old @fingers {
    (finger.tool.changes_tree() and shown.is_looking_back()) or @fingers.has(id)
  }

  claim @fingers.is_empty() or shown.is_held() == (old shown).is_held()

  @year_finger.let_go()
  shown.choose_year(year)
  if not shown.is_looking_back() { return }
  @keys.let_go()
  @fingers.retain((_, finger) => not finger.tool.changes_tree())
  if @fingers.is_empty() { shown.release_time() }
}

pub fn Hands.press_year(edit self, edit shown: Exhibit, id: Int, year: Size) {
  @choose_year(edit shown, year)
  @year_finger.take_over(id)
}

pub fn Hands.slide_year(edit self, edit shown: Exhibit, id: Int, year: Size) {
  claim old @year_finger.id == id or (identical(shown, old shown) and identical(self, old self))

  if @year_finger.id == id { @press_year(edit shown, id, year) }
}
