import test_tabs { BrowserTab, TestColor, css, wait }
import ../exhibit { Exhibit }
import ../rules/plane { Point, point }
import ../rules/specimens
import ../visitor { arrive, color, drag, let_pass, look, middle_of, on_stage }

with test_tabs

// The closest view, in pixels for each millimeter. Each step out halves it.
const closest_scale = 40.0

// Where the right side of the first tree's edge is when a test arrives.
const watched = point(112.0, 0.0)

// Places all along that side, at each of these depths into the wood.
fn places_at(depths: [F64]) -> List<Point> {
  var found = List<Point>()
  for side in specimens.stretches(Exhibit(1, 31).tree.nodes) {
    if side.from.x < 0.0 or max(side.from.y.abs(), side.to.y.abs()) > 30.0 { continue }
    for share in [0.0, 0.25, 0.5, 0.75] {
      for depth in depths {
        found.push(side.from.mix(side.to, share) - point(depth, 0.0))
      }
    }
  }

  found
}

// This reads the handle's style, since its box is rounded to a 64th of a pixel.
fn pith_on_screen(tab: BrowserTab) -> Point {
  style = tab.attribute(css("#pith"), "style") else ""
  point(pixels_after(style, "left: "), pixels_after(style, "top: "))
}

fn pixels_after(style: Str, name: Str) -> F64 {
  style.split_text(name)[1].split_text("px")[0].to_float() else panic("it isn't a length")
}

// The camera backs away as the trunk grows, so this zooms and drags it to the same view each time.
fn close_up(
  tab: BrowserTab,
  places: [Point],
  around: Point = watched,
  steps_out: Size = 2,
) -> List<TestColor> {
  // The camera comes to rest, and any flames die down.
  wait(10s)
  tab.click("Look closer")
  for button in ["Zoom out", "Zoom in"] {
    while tab.is_enabled(button) { tab.click(button) }
  }

  for _ in 0..steps_out { tab.click("Zoom out") }
  scale = closest_scale / F64(2.pow(steps_out))

  // The handle's style has three decimals, so it's aimed at a place that needs none.
  aim = middle_of(tab, css("#stage")) - around * scale
  (grip, pith) = (on_stage(tab, 0.0, 100.0), point(aim.x.round(), aim.y.round()))
  for left in reverse 1..=24 / 2.pow(steps_out) {
    drag(tab, grip, grip + (pith - pith_on_screen(tab)) / F64(left))
  }

  expect plane.distance(pith_on_screen(tab), pith) < 0.001
  look(tab)
  places.map(at => color(tab, pith + at * scale))
}

fn greatest_change(before: [TestColor], after: [TestColor]) -> Int {
  var greatest = 0
  for i, was in before {
    now = after[i]
    for change in [now.r - was.r, now.g - was.g, now.b - was.b] {
      greatest = max(greatest, change.abs())
    }
  }

  greatest
}

test "earlier rings look the same after a wound or a push, and after the years that follow" {
  set_time_limit(20m)
  tab = arrive()
  tab.click("Pause")
  tab.type("Rain", "0")

  // A touch shows the newest ring whole.
  tab.click("Push")
  visitor.touch(tab, on_stage(tab, 0.0, 100.0))

  // Most are near the edge, where a wound or later wood would be likeliest to spill over.
  places = places_at([0.25, 0.6, 1.5, 4.0, 15.0])
  first = close_up(tab, places)
  expect places.size > 100 and first.all(visitor.is_wood)

  tab.click(each("Scorch", "Fence post", "Push"))
  tab.press_in(css("canvas"), "right")
  expect greatest_change(first, close_up(tab, places)) == 0
  tab.type("Rain", "100")
  let_pass(tab, 24)
  tab.type("Rain", "0")

  // The camera is put back only to a thousandth of a pixel, so a color may round the other way.
  expect greatest_change(first, close_up(tab, places)) <= 1
}

test "a fire's char stays through another fire in that year, and under the wood that covers it" {
  set_time_limit(20m)
  tab = arrive()
  tab.click("Pause")
  tab.click("Scorch")
  for side in ["right", "left"] {
    tab.press_in(css("canvas"), side)
    wait(1s)
  }

  let_pass(tab, 42)
  tab.type("Rain", "0")
  char = places_at([-0.3, -1.0])
  seen = close_up(tab, char + places_at([-8.0]))
  expect seen[..char.size].all(visitor.is_char) and seen[char.size..].any(visitor.is_wood)
}

test "looked back at, an edge has just the colors that it had, with its bark or its char" {
  set_time_limit(20m)
  tab = arrive()
  tab.click("Pause")
  visitor.use_key(tab, "Scorch", each("left", "right"))
  places = places_at([-1.0, -0.3, 0.25, 1.5, 15.0])
  first = close_up(tab, places)
  let_pass(tab, 6)
  for tool in ["Scorch", "Fence post", "Push"] { visitor.use_key(tab, tool, "right") }
  visitor.choose_year(tab, 1757)
  expect greatest_change(first, close_up(tab, places)) <= 1
}

test "pulling a post uncovers no wood, and leaves the rings beside it as they were" {
  set_time_limit(20m)
  tab = arrive()
  tab.click("Pause")
  visitor.use_key(tab, "Fence post", "right")
  let_pass(tab, 18)
  beside = places_at([0.25, 1.5])
  first = close_up(tab, beside)
  visitor.use_key(tab, "Fence post", "shift+right")
  expect greatest_change(first, close_up(tab, beside)) <= 1

  // Here the line between two grains cuts across the post, by under a tenth of a millimeter.
  grown = specimens.fenced_in_1757(1775)
  (center, grains) = (grown.posts[0], grown.rings[32].grains)
  middles = List.filled_by(grains.size - 1, i => grains[i].outer.mix(grains[i + 1].outer, 0.5))
  deepest = middles.min_by(at => plane.distance(at, center)) else panic("it has no grains")
  expect plane.distance(deepest, center) < 29.92
  across_rim =
    [29.96, 30.04][..].map(reach => center + (deepest - center).normalize_or_zero() * reach)
  seen = close_up(tab, across_rim, around: deepest, steps_out: 0)
  expect seen[0].r < 70 and seen[1].r > 90
}
