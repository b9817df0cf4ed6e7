// The picture of an earlier year. Each year's tree is grown afresh here, to say where to look.
import math
import test_tabs { BrowserTab, TestColor, css, wait }
import ../rules/bore
import ../rules/plane { point }
import ../rules/specimens { eventful }
import ../visitor { in_portrait, is_cambium, is_char, is_ghost, is_post, is_wood }

with test_tabs

// The table, and the camera that frames its present trunk.
data Viewing { tab: BrowserTab, eye: Camera }

fn view_1823() -> Viewing {
  tab = visitor.arrive_in_1823()
  Viewing { tab, eye: visitor.camera_on(tab, eventful(97)) }
}

fn Viewing.look_at(self, year: Int) {
  visitor.choose_year(@tab, year)
  visitor.look(@tab)
}

fn Viewing.color(self, at: Point) -> TestColor { visitor.color(@tab, @eye.to_screen(at)) }

fn Viewing.along(self, from: Point, to: Point) -> List<TestColor> {
  List.filled_by(25, i => @color(from.mix(to, F64(i) / 24.0)))
}

fn edge_of(year: Int, side: Point) -> Point {
  side * bore.way_out(eventful(year - 1726).nodes, side).0
}

fn Viewing.across_edge(self, year: Int, side: Point) -> List<TestColor> {
  at = edge_of(year, side)
  @along(at - side * 3.0, at + side * 3.0)
}

fn is_paler_than_bark(seen: TestColor) -> Bool { is_wood(seen) and seen.r > 170 }

const right = point(1.0, 0.0)
const up = point(0.0, -1.0)

test "an earlier year has its own rings, edge and char, inside a ghost of the later wood" {
  set_time_limit(20m)
  view = view_1823()
  view.look_at(1727)
  expect view.along(point(2.5, 0.0), point(4.5, 0.0)).any(is_wood)
  expect view.along(point(12.0, 0.0), point(240.0, 0.0)).count(is_ghost) > 20

  view.look_at(1756)
  for side in specimens.arrows { expect view.across_edge(1756, side).any(is_cambium) }
  expect not view.across_edge(1757, right)[14..].all(seen => seen.r < 30)

  view.look_at(1757)
  burn = view.across_edge(1757, right)
  expect is_wood(burn[0]) and burn[14..20].all(is_char) and not burn.any(is_cambium)
  expect view.across_edge(1757, right * -1.0).any(is_cambium)

  // The side of a leaning stump is below the cut, so the ghost lies over it.
  view.look_at(1790)
  expect view.along(point(235.0, 60.0), point(250.0, 60.0)).all(is_ghost)

  view.look_at(1823)
  expect view.along(point(-12.0, 0.0), point(-300.0, 0.0)).all(seen => not is_ghost(seen))
  expect view.along(point(-380.0, 0.0), point(-450.0, 0.0)).count(is_ghost) < 3
}

test "a post and its wire come in their own year, and the lips close in theirs" {
  set_time_limit(20m)
  view = view_1823()
  post = eventful(43).posts[0]
  (left_of_post, right_of_post) = (post - right * 22.0, post + right * 22.0)
  on_wire = post + plane.heading(0.45 - math.pi / 2.0) * 60.0
  lip = point(125.0, 60.0)

  view.look_at(1768)
  unwired = view.along(on_wire - right * 6.0, on_wire + right * 6.0)
  expect view.along(left_of_post, right_of_post).all(is_ghost) and unwired.all(is_ghost)
  expect is_wood(view.color(lip)) and is_wood(view.color(point(lip.x, -lip.y)))

  view.look_at(1769)
  expect view.along(left_of_post, right_of_post).count(is_post) > 12
  expect not view.along(on_wire - right * 6.0, on_wire + right * 6.0).all(is_ghost)

  // A core to the right finds no wood beyond the char until the lips meet.
  view.look_at(1779)
  expect not view.along(right * 126.0, right * 170.0).any(is_paler_than_bark)

  view.look_at(1780)
  expect view.along(right * 126.0, right * 170.0).any(is_paler_than_bark)
  expect is_ghost(view.color(post + up * 40.0))
}

test "the portrait stands upright in 1786 and leans in 1787, in the drought that those years had" {
  set_time_limit(20m)
  view = view_1823()
  tab = view.tab
  tab.type("Rain", "100")
  wait(3s)
  for (year, is_upright) in [(1786, true), (1787, false)] {
    view.look_at(year)
    top = visitor.color(tab, in_portrait(tab, 0.0, 0.46))
    expect (top.b < 90) == is_upright
    grass = visitor.color(tab, in_portrait(tab, 0.25, -0.05))
    expect grass.r > grass.g and visitor.floor_colors(tab).all(seen => seen.r > seen.g)
  }
}

test "a dead tree has a green edge all round in the year before, and no flames" {
  set_time_limit(10m)
  tab = visitor.arrive(width: 390, height: 800)
  tab.click("Pause")
  visitor.burn_all_round(tab)
  tab.click("Earlier")
  visitor.look(tab)
  pith = visitor.middle_of(tab, css("#pith"))
  for side in specimens.arrows {
    outward = visitor.colors_along(tab, pith + side * 100.0, pith + side * 180.0, 81)
    expect outward.any(is_cambium) and not outward.any(visitor.is_flame)
  }
}

// The first post of the portrait's fence is against the trunk, so this looks for the second.
fn shows_fence(tab: BrowserTab, side: F64) -> Bool {
  (from, to) = (in_portrait(tab, side * 0.1, 0.01), in_portrait(tab, side * 0.16, 0.01))
  visitor.colors_along(tab, from, to, 25).any(is_post)
}

test "a pulled post, its wire and its fence go, and the ground shows through its round hole" {
  set_time_limit(20m)
  tab = visitor.arrive_at_fence(1781)
  tab.press_in(css("canvas"), "left")
  grown = specimens.fenced_in_1757(1781)
  (view, post) = (Viewing { tab, eye: visitor.camera_on(tab, grown) }, grown.posts[0])
  on_wire = post + plane.heading(0.45) * 125.0
  for is_standing in [true, false] {
    visitor.look(tab)
    expect view.along(post - right * 22.0, post + right * 22.0).any(is_post) == is_standing
    expect view.along(on_wire + up * 5.0, on_wire - up * 5.0).any(seen => seen.b > 70)
      == is_standing
    expect shows_fence(tab, 1.0) == is_standing and shows_fence(tab, -1.0)
    tab.press_in(css("canvas"), "shift+right")
  }

  for angle in [1.0, 1.5, 2.0, 4.3, 4.8, 5.3] {
    side = plane.heading(angle)
    expect is_wood(view.color(post + side * 32.0)) and not is_wood(view.color(post + side * 28.0))
  }

  // A green herb grows in the hole, and still shows once the lips have met.
  (herb_starts, herb_ends) = (post + point(0.0, 15.0), post + point(22.0, 15.0))
  expect view.along(herb_starts, herb_ends).any(visitor.is_foliage)
  visitor.let_pass(tab, 6)
  later = Viewing { tab, eye: visitor.camera_on(tab, specimens.fenced_in_1757(1787)) }
  visitor.look(tab)
  expect later.along(herb_starts, herb_ends).any(visitor.is_foliage)
  later.look_at(1780)
  expect later.along(post - right * 22.0, post + right * 22.0).count(is_post) > 12
}
