import test_tabs { BrowserTab, css, open_tab, wait }
import ./rules/plane { point }
import ./visitor {
  along_slot, arrive, color, colors_along, drag, floor_colors, in_portrait, is_bark, is_foliage,
  is_cambium, is_char, is_flame, is_post, is_wood, let_pass, look, middle_of, new_wood, on_stage,
  shows_raindrops, start_over, touch,
}

with test_tabs

test "a browser without WebGPU is told so" {
  expect open_tab("/").is_visible("This exhibit needs a browser with WebGPU.")
}

test "the trunk is drawn, with pale spring wood and dark summer wood" {
  set_time_limit(10m)
  tab = arrive()
  look(tab)
  middle = middle_of(tab, css("#stage"))
  across = colors_along(tab, middle + point(60.0, 0.0), middle + point(90.0, 0.0), 31)
  expect across.all(is_wood)
  expect across.any(seen => seen.r > 205) and across.any(seen => seen.r < 175)
  expect not is_wood(color(tab, point(middle.x, 3.0)))
}

test "outside the wood there's a green living layer, and then bark" {
  set_time_limit(10m)
  tab = arrive()
  look(tab)
  middle = middle_of(tab, css("#stage"))
  upward = colors_along(tab, middle - point(0.0, 140.0), middle - point(0.0, 260.0), 121)
  living = upward.find_where(is_cambium) else panic("there's no living layer")
  expect upward[..living - 1].all(is_wood)
  expect upward[living + 2..living + 9].all(is_bark)
}

test "the newest ring widens through its year" {
  set_time_limit(10m)
  tab = arrive()
  tab.click("Pause")
  wait(3s)
  look(tab)
  (inside, outside) = (on_stage(tab, 0.0, -180.0), on_stage(tab, 0.0, -230.0))
  in_summer = colors_along(tab, inside, outside, 51).find_where(is_cambium) else panic("no edge")

  // A finger on the table shows the ring whole, and holds the camera still.
  tab.finger_down(css("canvas"), inside.x, inside.y + 300.0)
  look(tab)
  in_winter = colors_along(tab, inside, outside, 51).find_where(is_cambium) else panic("no edge")
  expect 2 <= in_winter - in_summer <= 8
}

test "the plaque counts the years, which can be paused, hurried and begun again" {
  set_time_limit(10m)
  tab = arrive()
  expect tab.texts(css("#year, .plaque dd")) == ["1757", "31", "24 cm", "33.4 cm²"]
  tab.click("Pause")
  wait(2s)
  expect tab.texts(css("#year, #age")) == ["1757", "31"]
  tab.click("Hurry")
  wait(2s)
  expect tab.texts(css("#year, #age")) == ["1769", "43"]
  start_over(tab)
  expect tab.texts(css("#year, #age")) == ["1727", "1"]
  look(tab)

  // The old trunk's pale wood has gone. Fallen needles are as brown as wood, but never as pale.
  expect colors_along(tab, on_stage(tab, 100.0, 0.0), on_stage(tab, 130.0, 0.0), 16)
    .all(seen => seen.r < 170)
}

test "a fire flames, and leaves a black line, which ends up with wood on both sides" {
  set_time_limit(10m)
  tab = arrive()
  tab.click("Scorch")
  touch(tab, on_stage(tab, 220.0, 0.0))
  expect tab.has_text(css("#story"), "Burned wood can’t grow.")
  look(tab)
  expect colors_along(tab, on_stage(tab, 210.0, 0.0), on_stage(tab, 270.0, 0.0), 7).any(is_flame)
  expect not colors_along(tab, on_stage(tab, -210.0, 0.0), on_stage(tab, -270.0, 0.0), 7)
    .any(is_flame)
  let_pass(tab, 36)
  look(tab)
  rightward = colors_along(tab, on_stage(tab, 70.0, 20.0), on_stage(tab, 170.0, 20.0), 51)
  expect is_wood(rightward[0]) and rightward.any(is_char) and is_wood(rightward[50])
  expect not colors_along(tab, on_stage(tab, -70.0, 20.0), on_stage(tab, -170.0, 20.0), 51)
    .any(is_char)
}

test "a post stands where it was put, and the trunk swallows it" {
  set_time_limit(10m)
  tab = arrive()
  tab.click("Fence post")
  expect tab.is_visible("Touch beside the trunk to set a post, or drag one away to pull it")
  touch(tab, on_stage(tab, 0.0, -260.0))
  let_pass(tab, 48)
  look(tab)
  upward = colors_along(tab, on_stage(tab, 8.0, -40.0), on_stage(tab, 8.0, -200.0), 33)
  expect is_wood(upward[0]) and upward.count(is_post) >= 5 and is_wood(upward[32])

  // Its wire comes out of the bark, up and to the right.
  expect colors_along(tab, on_stage(tab, 50.0, -295.0), on_stage(tab, 110.0, -295.0), 61)
    .any(seen => seen.r > 110)
}

test "a push makes red wood on that side" {
  set_time_limit(10m)
  tab = arrive()
  tab.click("Push")
  drag(tab, on_stage(tab, 100.0, 100.0), on_stage(tab, -150.0, 100.0))
  let_pass(tab, 12)
  look(tab)
  pushed = colors_along(tab, on_stage(tab, -150.0, 0.0), on_stage(tab, -180.0, 0.0), 16)
  behind = colors_along(tab, on_stage(tab, 150.0, 0.0), on_stage(tab, 180.0, 0.0), 16)
  expect pushed.all(seen => seen.r * 2 > seen.g * 3)
    and behind.count(seen => seen.r * 2 > seen.g * 3) < 8
}

test "the rain dial greens or browns the ground, and sets the year's wood" {
  set_time_limit(10m)
  tab = arrive()
  tab.type("Rain", "100")
  wait(3s)
  look(tab)
  expect floor_colors(tab).count(seen => seen.g > seen.r) >= 15 and shows_raindrops(tab)
  expect tab.is_visible("Downpour")

  // There's about 77 cm of edge, which gets 6.4 mm of wood in a downpour and 0.33 in a drought.
  expect 46.0 < new_wood(tab) < 54.0
  tab.type("Rain", "0")
  wait(3s)
  look(tab)
  expect floor_colors(tab).all(seen => seen.r > seen.g) and not shows_raindrops(tab)
  expect tab.is_visible("Drought") and 2.3 < new_wood(tab) < 3.0
}

test "a line from the pith pulls a core into the tray, whichever tool is chosen" {
  set_time_limit(10m)
  tab = arrive()
  tab.click("Pause")
  tab.click("Scorch")
  drag(tab, middle_of(tab, css("#pith")), on_stage(tab, 280.0, 0.0))
  expect tab.texts(css("#summary")) == ["1727–1757 · 31 rings"]
  expect tab.has_text(css("#story"), "Pale wood in spring")
  wait(2s)
  look(tab)
  rod = colors_along(tab, along_slot(tab, 0.05), along_slot(tab, 0.85), 40)
  expect rod.all(is_wood) and rod.any(seen => seen.r > 205) and rod.any(seen => seen.r < 175)
  expect is_bark(color(tab, along_slot(tab, 0.98)))

  // Like the trunk's, its bark has a green layer on the inside, and then light and dark flakes.
  rind = colors_along(tab, along_slot(tab, 0.88), along_slot(tab, 0.98), 95)
  living = rind.find_last_where(is_cambium) else panic("there's no living layer")
  flakes = rind[living + 20..]
  expect flakes.all(is_bark)
    and flakes.any(seen => seen.r > 115)
    and flakes.any(seen => seen.r < 95)

  // The borer's slim, pale blue line stays on the trunk, and the handle is over the dark pith.
  pith = middle_of(tab, css("#pith"))
  across = colors_along(tab, pith + point(80.0, -15.0), pith + point(80.0, 15.0), 31)
  expect across.any(seen => seen.b > 200) and across.count(seen => not is_wood(seen)) <= 4
  expect is_bark(color(tab, pith))

  tab.click("Put the core away")
  expect tab.count(css("#tray")) == 0
}

test "a core through a scar is labeled with the fire, and with the years that are missing" {
  set_time_limit(10m)
  tab = arrive()
  tab.click("Pause")
  tab.click("Scorch")
  touch(tab, on_stage(tab, 220.0, 0.0))
  tab.type("Rain", "0")
  let_pass(tab, 6)
  drag(tab, middle_of(tab, css("#pith")), on_stage(tab, 280.0, 0.0))
  wait(2s)
  expect tab.texts(css("#summary")) == ["1727–1763 · 31 rings · 6 missing"]
  expect tab.texts(css(".flag")) == ["Fire 1757", "Drought 1758–1763", "Missing 1758–1763"]
  expect tab.texts(css(".tick")) == ["1730", "1740", "1750"]

  // The fire's mark stands where the wood ends and 2 mm of char begins.
  mark = point(middle_of(tab, css(".fire i")).x, along_slot(tab, 1.0).y)
  expect mark.x.is_near(along_slot(tab, 0.984).x, 3.0)
  look(tab)
  expect is_wood(color(tab, mark - point(10.0, 0.0)))
    and is_char(color(tab, mark + point(6.0, 0.0)))
}

test "a core's years can be read one by one" {
  set_time_limit(10m)
  tab = arrive()
  start_over(tab)
  tab.type("Rain", "100")
  wait(3s)
  tab.click("Scorch")
  touch(tab, on_stage(tab, 200.0, 0.0))
  wait(2s)
  drag(tab, middle_of(tab, css("#pith")), on_stage(tab, 280.0, 0.0))
  tab.click("Year by year")
  expect tab.texts(css("tbody tr")) == [
    "1727 2.2 mm Dry",
    "1728 5.7 mm Downpour",
    "1729 6.7 mm Downpour",
    "1730 7.4 mm Downpour Fire",
    "1731 Missing Downpour",
    "1732 Missing Downpour",
  ]
  tab.click("Close")
  expect tab.count(css("#years")) == 0
}

test "a core through a closed scar tells one story in its summary, its labels and its list" {
  set_time_limit(10m)
  tab = arrive()
  start_over(tab)
  tab.click("Pause")
  let_pass(tab, 6)
  tab.click("Scorch")
  tab.press_in(css("canvas"), "right")
  let_pass(tab, 12)
  tab.click("Core")
  tab.press_in(css("canvas"), "right")

  // The core runs through the middle of the burn, so it has no wood until the lips meet.
  expect tab.has_text(css("#story"), "The lips have met.")
  expect tab.texts(css(".flag")) == ["Fire 1733", "Missing 1734–1742", "Healed 1743"]
  tab.click("Year by year")
  expect tab.texts(css("#summary, #years h2")) == ["1727–1745 · 10 rings · 9 missing"; 2]
  rows = tab.texts(css("tbody tr"))
  expect rows.size == 19
  for i, row in rows {
    expect row.starts_with("{1727 + i} ") and row.contains("Missing") == (1734 <= 1727 + i <= 1742)
  }
}

test "two fingers zoom in on the wood, and the buttons zoom out again" {
  set_time_limit(10m)
  tab = arrive()
  tab.click("Pause")
  tab.click("Look closer")
  (start, corner) = (on_stage(tab, 0.0, 60.0), on_stage(tab, 250.0, 250.0))
  tab.finger_down(css("canvas"), start.x - 20.0, start.y, finger: 1)
  tab.finger_down(css("canvas"), start.x + 20.0, start.y, finger: 2)
  tab.finger_move(css("canvas"), start.x + 100.0, start.y, finger: 2)
  for finger in [1, 2] { tab.finger_up(finger) }
  look(tab)
  expect colors_along(tab, start, corner, 20).all(is_wood)
  tab.click("Zoom out")
  tab.click("Zoom out")
  look(tab)
  expect not is_wood(color(tab, corner))
}

test "the portrait shows the whole tree, which tips when it's pushed" {
  set_time_limit(10m)
  tab = arrive()
  (left, right) = (in_portrait(tab, -0.15, 0.3), in_portrait(tab, 0.15, 0.3))
  look(tab)
  upright = colors_along(tab, left, right, 31)
  expect upright[13..18].any(is_foliage) and not upright[21..].any(is_foliage)
  tab.click("Push")
  drag(tab, on_stage(tab, -150.0, 100.0), on_stage(tab, 150.0, 100.0))
  look(tab)
  tipped = colors_along(tab, left, right, 31)
  expect not tipped[..18].any(is_foliage) and tipped[21..].any(is_foliage)
}

test "the arrow keys use the chosen tool" {
  set_time_limit(10m)
  tab = arrive()
  tab.click("Pause")
  tab.click("Scorch")
  tab.press_in(css("canvas"), "up")
  let_pass(tab, 6)
  tab.click("Core")
  tab.press_in(css("canvas"), "down")
  expect tab.texts(css("#summary")) == ["1727–1763 · 37 rings"]
  drag(tab, middle_of(tab, css("#pith")), middle_of(tab, css("#pith")) - point(0.0, 250.0))
  expect tab.texts(css("#summary")) == ["1727–1763 · 31 rings · 6 missing"]
}

test "one visitor can draw a core while another holds a post" {
  set_time_limit(10m)
  tab = arrive()
  tab.click("Fence post")
  (pith, beside) = (middle_of(tab, css("#pith")), on_stage(tab, -260.0, 0.0))
  tab.finger_down(css("canvas"), beside.x, beside.y, finger: 1)
  tab.finger_down(css("canvas"), pith.x, pith.y, finger: 2)
  tab.finger_move(css("canvas"), pith.x + 270.0, pith.y, finger: 2)
  wait(2s)
  expect tab.texts(css(".reading")) == ["1727–1757 · 31 rings"]

  // The borer's line follows one finger, and a faint gray post waits under the other.
  look(tab)
  expect colors_along(tab, pith + point(250.0, -10.0), pith + point(250.0, 10.0), 21)
    .any(seen => seen.b > 200)
  expect color(tab, point(beside.x, pith.y)).b > 80
  for finger in [1, 2] { tab.finger_up(finger) }
  wait(2s)
  expect tab.texts(css(".flag")) == ["Fence post 1757"]
}

test "the tree is drawn again after the GPU has been lost" {
  set_time_limit(10m)
  tab = arrive()
  tab.click("Pause")
  tab.lose_gpu(missing_for: 1s)
  wait(3s)
  look(tab)
  expect tab.texts(css("#age")) == ["31"] and is_wood(color(tab, on_stage(tab, 100.0, 50.0)))
}

test "a dead tree, which takes no post, doesn't show one waiting under a finger" {
  set_time_limit(10m)
  tab = arrive()
  visitor.burn_all_round(tab)
  wait(8s)
  tab.click("Fence post")
  beside = point(on_stage(tab, -260.0, 0.0).x, middle_of(tab, css("#pith")).y)
  look(tab)
  ground = color(tab, beside)
  tab.finger_down(css("canvas"), beside.x, beside.y)
  look(tab)
  expect (color(tab, beside).b - ground.b).abs() < 10
}

test "someone who tabs to the trunk is shown that the arrow keys now act on it" {
  set_time_limit(10m)
  tab = arrive()
  tab.press("tab")
  expect tab.is_focused(css("canvas")) and tab.has_text(css("#stage"), "arrow keys")
  tab.press("tab")
  expect not tab.has_text(css("#stage"), "arrow keys")
  touch(tab, on_stage(tab, 100.0, 0.0))
  expect not tab.has_text(css("#stage"), "arrow keys")
}

// This is README.md's example, step by step.
test "a fire in 1757 leaves 22 years missing from a core on its own side, and none on the other" {
  set_time_limit(10m)
  tab = arrive(width: 1440, height: 900)
  for button in ["Pause", "Scorch"] { tab.click(button) }
  tab_back_to_trunk(tab)
  tab.press("right")
  years_too_many = each(0, 6)
  let_pass(tab, 66 + years_too_many)
  for _ in 0..years_too_many { tab.click("Earlier") }
  tab.click("Core")
  tab_back_to_trunk(tab)
  tab.press("right")
  expect tab.texts(css("#summary, .flag"))
    == ["1727–1823 · 75 rings · 22 missing", "Fire 1757", "Missing 1758–1779", "Healed 1780"]
  tab.press("left")
  expect tab.texts(css("#summary, .flag")) == ["1727–1823 · 97 rings", "Fire 1757", "Healed 1780"]
}

fn tab_back_to_trunk(tab: BrowserTab) {
  while not tab.is_focused(css("canvas")) { tab.press("shift+tab") }
}

test "a finger on the very center is asked to drag, and neither pulls a core nor burns" {
  set_time_limit(10m)
  tab = arrive(width: 1440, height: 900)
  tab.click("Pause")
  tab.press_in(css("canvas"), "right")
  wait(6s)
  tab.click("Scorch")
  visitor.put_finger(tab, middle_of(tab, css("#pith")), 1)
  expect tab.texts(css(".reading")) == ["Drag outward"]
  tab.finger_up(1)
  expect tab.texts(css("#summary")) == ["1727–1757 · 31 rings"] and tab.count(css(".mark")) == 0
}
