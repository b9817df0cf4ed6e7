import ./hints
import ./keyboard { use_on_side }
import ./rules/bore
import ./rules/core
import ./rules/plane { point }

// With this camera, a pixel and the place under it have the same numbers.
const eye = Camera.framing([], camera.Area { center: plane.zero, size: point(150.0, 150.0) })

test "three visitors can burn, push and fence the tree at the same time" {
  var shown = Exhibit(1, 30), touching = Hands()
  touching.press(edit shown, eye, 1, :post, point(0.0, 200.0))
  touching.press(edit shown, eye, 2, :lean, point(0.0, 50.0))
  touching.press(edit shown, eye, 3, :fire, point(130.0, 0.0))
  touching.slide(edit shown, eye, 1, point(-200.0, 0.0))
  touching.slide(edit shown, eye, 2, point(0.0, -20.0))
  expect shown.tree.posts.is_empty()
  for id in [2, 1, 3] { touching.lift(edit shown, eye, id) }
  expect shown.tree.events.map(event => event.happening) == [:fire, :lean, :post]
  expect shown.tree.posts[0].x < -100.0
  expect shown.tree.lean.x == 0.0 and shown.tree.lean.y < -0.6
}

test "the years wait for a finger, but not for something that's been left on the table" {
  var shown = Exhibit(1, 30), touching = Hands()
  touching.press(edit shown, eye, 1, :post, point(0.0, 200.0))
  for _ in 0..12 { shown.step(0.25) }
  expect shown.tree.age() == 30
  for _ in 0..20 { shown.step(0.25) }
  expect shown.tree.age() > 30
}

test "a canceled touch, a hovering mouse and a flame at the pith all do nothing" {
  var shown = Exhibit(1, 30), touching = Hands()
  touching.press(edit shown, eye, 1, :post, point(0.0, 200.0))
  touching.let_go_of_finger(edit shown, 1)
  touching.slide(edit shown, eye, 1, point(130.0, 0.0))
  touching.lift(edit shown, eye, 1)
  touching.press(edit shown, eye, 2, :fire, point(5.0, 5.0))
  expect shown.tree.events.is_empty()
}

type Gesture = press(Tool) | slide | lift | cancel | arrow(Tool) | frame | wait
type FingerId = Int where 1 <= it <= 3
data Touch { gesture: Gesture, id: FingerId, x: i8, y: i8 }

// Returns how many seconds went by without the years being held.
fn Touch.play(self, edit touching: Hands, edit shown: Exhibit) -> F64 {
  at = point(F64(@x), F64(@y))
  var free = 0.0
  match @gesture {
    :press(tool) => touching.press(edit shown, eye, @id, tool, at)
    :slide => touching.slide(edit shown, eye, @id, at)
    :lift => touching.lift(edit shown, eye, @id)
    :cancel => touching.let_go_of_finger(edit shown, @id)
    :arrow(tool) => use_on_side(edit shown, tool, plane.heading(F64(@x)))
    :frame | :wait => for _ in 0..(if @gesture == :wait { 24 } else { 1 }) {
      exhibit.run_frame(edit shown)
      if not shown.is_held() { free += 0.25 }
    }
  }

  free
}

// The proofs are about calls that return, so this looks for one that doesn't.
test "any jumble of fingers and frames leaves the first rings as they were" (touches: [Touch; 40]) {
  set_time_limit(2m)
  first = Exhibit(1, 3)
  var shown = copy first, touching = Hands()
  for touch in touches { _ = touch.play(edit touching, edit shown) }
  expect shown.tree.rings[..3] == first.tree.rings
}

test "an arrow key that's held down for two seconds lets two years pass" {
  var shown = Exhibit(1, 30)
  for _ in 0..64 {
    use_on_side(edit shown, :lean, point(1.0, 0.0))
    shown.step(1.0 / 32.0)
  }

  expect shown.tree.age() == 32
}

test "in any jumble, a ring begins for each second that isn't held" (touches: [Touch; 40]) {
  set_time_limit(2m)
  var shown = Exhibit(1, 3), touching = Hands(), seconds = 0.0
  for touch in touches {
    seconds += touch.play(edit touching, edit shown)
    if not shown.tree.is_alive() { return }
    expect F64(shown.tree.age()) == 3.0 + seconds.ceil()
  }
}

test "an arrow key doesn't start the years under someone else's finger" {
  var shown = Exhibit(1, 30), touching = Hands()
  touching.press(edit shown, eye, 1, :post, point(0.0, 200.0))
  use_on_side(edit shown, :core, point(1.0, 0.0))
  for _ in 0..12 { shown.step(0.25) }
  expect shown.tree.age() == 30
}

test "the thin side of a tree that has always leaned can be scorched" {
  var shown = Exhibit(1, 1), touching = Hands()
  for _ in 0..60 {
    use_on_side(edit shown, :lean, point(1.0, 0.0))
    shown.step(1.0)
  }

  (wood, bark) = bore.way_out(shown.tree.nodes, point(-1.0, 0.0))
  touching.press(edit shown, eye, 1, :fire, point(-wood - bark / 2.0, 0.0))
  expect shown.tree.nodes.any(node => node.health == :burned)
}

test "a flame on any living part of the edge burns it, whatever shape the trunk has" (
  seed: u16,
  treatments: [(Tool, u8); 4],
) {
  set_time_limit(5m)
  var shown = Exhibit(seed, 1)
  for (tool, side) in treatments {
    for _ in 0..4 {
      use_on_side(edit shown, tool, plane.heading(F64(side)))
      shown.step(1.0)
    }
  }

  for i, node in shown.tree.nodes {
    var burned = copy shown, touching = Hands()
    touching.press(edit burned, eye, 1, :fire, node.at)
    expect not burned.tree.nodes[i].is_living()
  }
}

const harmful = [Tool.fire, :lean, :post]

test "a finger that would change an earlier tree only brings back the present" {
  var shown = Exhibit(1, 30), touching = Hands()
  tool = each(harmful)
  touching.choose_year(edit shown, 10)
  for is_first in [true, false] {
    touching.press(edit shown, eye, 1, tool, point(130.0, 0.0))
    expect not shown.is_looking_back()
    touching.slide(edit shown, eye, 1, point(0.0, 130.0))
    touching.lift(edit shown, eye, 1)
    expect (shown.tree == Exhibit(1, 30).tree) == is_first
  }
}

test "so does an arrow key, however long it's held" {
  var shown = Exhibit(1, 30), touching = Hands()
  tool = each(harmful)
  touching.choose_year(edit shown, 10)
  for is_repeat in [false, true, true] {
    touching.press_key(edit shown, tool, point(1.0, 0.0), is_repeat)
    expect not shown.is_looking_back() and shown.tree == Exhibit(1, 30).tree
  }

  touching.press_key(edit shown, tool, point(1.0, 0.0), false)
  expect shown.tree.events.size == 1
}

test "an earlier year lets go of such fingers and keys for good, but not of a borer" {
  var shown = Exhibit(1, 30), touching = Hands()
  for id, tool in harmful[..] + [Tool.core] {
    touching.press(edit shown, eye, id, tool, point(5.0, 0.0))
  }

  touching.press_key(edit shown, :lean, point(1.0, 0.0), false)
  before = copy shown.tree
  touching.choose_year(edit shown, 10)
  is_back = each(false, true)
  if is_back { touching.choose_year(edit shown, 29) }
  touching.press_key(edit shown, :lean, point(1.0, 0.0), true)
  for id in 0..4 {
    touching.slide(edit shown, eye, id, point(-200.0, 0.0))
    touching.lift(edit shown, eye, id)
  }

  expect shown.tree == before and not shown.is_held()
  expect shown.sample?.taken.years.size == if is_back { 30 } else { 11 }
}

test "choosing the present lets go of nobody, and an earlier year doesn't leave the years held" {
  var shown = Exhibit(1, 30), touching = Hands()
  touching.press(edit shown, eye, 1, :post, point(0.0, 200.0))
  touching.choose_year(edit shown, 29)
  expect touching.fingers.size == 1 and shown.is_held()
  touching.choose_year(edit shown, 28)
  expect touching.fingers.is_empty() and not shown.is_held()
}

// One table is looked back at between all that's done to it, and the other never is.
test "looking back shows each year as it was, and the tree grows on as though nobody had" (
  steps: [(Tool, u8, u8); 12],
) {
  set_time_limit(5m)
  var looked_at = Exhibit(1, 1), left_alone = Exhibit(1, 1), touching = Hands()
  var kept = List<tree.Tree>()
  for (tool, side, luck) in steps {
    toward = plane.heading(F64(side))
    touching.press_key(edit looked_at, tool, toward, false)
    use_on_side(edit left_alone, tool, toward)
    if not left_alone.tree.is_alive() { return }
    kept.push(left_alone.tree)
    looked_at.set_rain(Int(side) % 101)
    left_alone.set_rain(Int(side) % 101)
    looked_at.step(1.0)
    left_alone.step(1.0)

    year = Int(luck) % kept.size
    touching.choose_year(edit looked_at, year)
    touching.press_key(edit looked_at, :core, toward, false)
    expect looked_at.sample?.taken == core.Core(kept[year], toward * 100_000.0)
    looked_at.set_rain(Int(luck) % 101)
    looked_at.pace = :steady
    for then in kept[year..] {
      expect looked_at.on_show() == then
      looked_at.step(1.0)
    }

    expect looked_at.on_show() == left_alone.tree
  }
}

// Thirty rings, and a post on each of these sides.
fn fenced(sides: [Point]) -> Exhibit {
  var shown = Exhibit(1, 30)
  for side in sides { shown.press_post(side) }
  shown
}

// The same camera, with this many pixels for each millimeter.
fn eye_at(scale: F64) -> Camera {
  Camera.framing([], camera.Area { center: plane.zero, size: point(150.0, 150.0) * scale })
}

fn drag(edit shown: Exhibit, seen_by: Camera, from: Point, to: Point) {
  var touching = Hands()
  touching.press(edit shown, seen_by, 1, :post, from)
  touching.slide(edit shown, seen_by, 1, to)
  touching.lift(edit shown, seen_by, 1)
}

const right = point(1.0, 0.0)
const below = point(0.0, 1000.0)

test "a finger holds a post that it's on, or whose center is within 24 pixels" {
  (scale, reach) = each((0.25, 24.0), (1.0, 30.0), (4.0, 120.0))
  for (offset, post_count) in [(reach - 0.01, 0), (reach + 0.01, 2)] {
    var shown = fenced([right])
    drag(edit shown, eye_at(scale), shown.tree.posts[0] * scale + right * offset, below)
    expect shown.tree.posts.size == post_count
  }
}

test "of two posts in reach, it holds the nearer" {
  var shown = fenced([right, plane.heading(0.5)])
  (posts, nearer) = (copy shown.tree.posts, each(0, 1))
  drag(edit shown, eye_at(0.25), posts[nearer].mix(posts[1 - nearer], 0.45) * 0.25, below)
  expect shown.tree.posts == [posts[1 - nearer]]
}

test "it pulls the post only by lifting 48 pixels or more from where it came down" {
  (distance, is_pulled) = each((0.0, false), (47.9, false), (48.0, true))
  var shown = fenced([right]), touching = Hands()
  start = shown.tree.posts[0] + right * 20.0
  touching.press(edit shown, eye, 1, :post, start)
  for to in [below, start + point(0.0, distance)] { touching.slide(edit shown, eye, 1, to) }
  expect shown.tree == fenced([right]).tree and touching.holding(:post, eye).is_empty()

  // The view may have moved since, which isn't the finger's doing.
  touching.lift(edit shown, eye_at(3.0), 1)
  expect shown.tree.posts.size == if is_pulled { 0 } else { 1 }
}

type Mishap = canceled | outage | earlier_year | other_tool | came_down_beside

test "a drag that's cut short, or never held the post, leaves it standing" {
  var shown = fenced([right]), touching = Hands()
  (post, mishap) = (copy shown.tree.posts[0], each(Mishap.all))
  start = if mishap == :came_down_beside { post + right * 40.0 } else { post }
  touching.press(edit shown, eye, 1, if mishap == :other_tool { :lean } else { :post }, start)
  for to in [post, post + right * 100.0] { touching.slide(edit shown, eye, 1, to) }
  match mishap {
    :canceled => touching.let_go_of_finger(edit shown, 1)
    :outage => touching.lose_sight(edit shown)
    :earlier_year => touching.choose_year(edit shown, 10)
    :other_tool | :came_down_beside => {}
  }

  touching.lift(edit shown, eye, 1)
  expect shown.tree.posts == [post]
}

test "a finger whose post someone else has pulled takes no other, even from the same place" {
  var shown = fenced([right, right * -1.0]), touching = Hands()
  (post, other) = (copy shown.tree.posts[0], copy shown.tree.posts[1])
  for id in [1, 2] {
    touching.press(edit shown, eye, id, :post, post)
    touching.slide(edit shown, eye, id, below)
  }

  touching.lift(edit shown, eye, 1)
  touching.press_key(edit shown, :post, right, false)
  touching.lift(edit shown, eye, 2)
  expect shown.tree.posts == [other, post]
}

fn hint(touching: Hands, shown: Exhibit) -> Text { hints.current(:post, touching, shown).for_touch }

test "a post that's swallowed under a resting finger stays, and the hint says why" {
  var shown = fenced([right]), touching = Hands()
  touching.press(edit shown, eye, 1, :post, shown.tree.posts[0])
  touching.slide(edit shown, eye, 1, below)
  usual = "Touch beside the trunk to set a post, or drag one away to pull it"
  expect hint(touching, shown) == usual
  for _ in 0..40 { shown.step(1.0) }
  expect hint(touching, shown) == "The tree has swallowed this post for good"
  expect hint(touching, Exhibit(2, 70)) == usual
  touching.lift(edit shown, eye, 1)
  expect shown.tree.posts.size == 1 and hint(touching, shown) == usual
}

test "Shift with a key that's held down pulls one post at most, and then sets none" {
  // The second post rests on the lips, over one that they haven't yet swallowed.
  var shown = Exhibit(1, 31), touching = Hands()
  touching.press_key(edit shown, :post, right, false)
  for _ in 0..25 { shown.step(1.0) }
  touching.press_key(edit shown, :post, right, false)
  posts = copy shown.tree.posts
  touching.press_key(edit shown, :post, right, true, has_shift: true)
  expect shown.tree.posts.size == 2
  touching.press_key(edit shown, :post, right, false, has_shift: true)
  for has_shift in [true, false] {
    touching.press_key(edit shown, :post, right, true, has_shift: has_shift)
    expect shown.tree.posts == posts[..1]
  }

  touching.press_key(edit shown, :post, right, false, has_shift: true)
  expect shown.tree.posts.is_empty()
}

test "Shift makes no difference to the other tools" {
  tool = each(Tool.core, :fire, :lean, :look)
  var shifted = fenced([right]), plain = fenced([right]), touching = Hands()
  touching.press_key(edit shifted, tool, right, false, has_shift: true)
  touching.press_key(edit plain, tool, right, false)
  expect shifted == plain
}

test "it pulls nothing unseen, whether in an outage or while an earlier year is on show" {
  var shown = fenced([right]), touching = Hands()
  if each(false, true) {
    touching.lose_sight(edit shown)
  } else {
    touching.choose_year(edit shown, 10)
  }

  for is_repeat in [false, true] {
    touching.press_key(edit shown, :post, right, is_repeat, has_shift: true)
    expect shown.tree == fenced([right]).tree and not shown.is_looking_back()
  }
}

test "a finger lets go of a post that a key has pulled, too" {
  var shown = fenced([right]), touching = Hands()
  touching.press(edit shown, eye, 1, :post, shown.tree.posts[0])
  touching.slide(edit shown, eye, 1, below)
  for has_shift in [true, false] {
    touching.press_key(edit shown, :post, right, false, has_shift: has_shift)
  }

  touching.lift(edit shown, eye, 1)
  expect shown.tree.posts.size == 1 and shown.tree.holes == shown.tree.posts
}
