// Where the parts of the page stand, and that they keep clear of each other, in windows of every
// size.
import random
import test_tabs { BoundingBox, BrowserTab, css, wait }
import ./exhibit { Exhibit }
import ./rules/edge
import ./rules/plane { point }
import ./visitor { arrive, middle_of, row_of, shows_row }

with test_tabs

// This part is all in the window, and none of the others lies over it.
fn expect_clear(tab: BrowserTab, width: Int, height: Int, part: Str, others: Str) {
  box = tab.bounding_box(css(part))
  in_the_way = tab.bounding_boxes(css(others)).filter(other => other.overlaps(box))
  expect (width, height, visitor.is_in_window(box, width, height), in_the_way)
    == (width, height, true, [])
}

// Those that lie over an earlier one.
fn overlapping(boxes: [BoundingBox]) -> List<BoundingBox> {
  var found = List<BoundingBox>()
  for i, box in boxes {
    if boxes[..i].any(other => other.overlaps(box)) { found.push(box) }
  }

  found
}

test "on a phone, the parts of the page keep clear of each other" {
  set_time_limit(10m)
  (width, height) = each((390, 800), (800, 390))
  tab = arrive(width: width, height: height)
  tab.press_in(css("canvas"), "right")
  boxes = tab.bounding_boxes(css(".plaque .panel, #portrait, #stage, #tray, .controls, #timeline"))
  expect boxes.all(box => visitor.is_in_window(box, width, height)) and overlapping(boxes) == []
}

test "the slider and its buttons fit any screen" {
  set_time_limit(10m)
  tab = arrive()
  visitor.use_key(tab, "Core", "down")
  for (width, height) in visitor.screens {
    tab.resize(width, height)
    expect_clear(tab, width, height, "#timeline", ".plaque, #stage, #tray, .controls")
    expect tab.bounding_box(css("#track")).width > 120.0
  }
}

test "the list covers nothing that anyone else needs, except a phone's trunk" {
  set_time_limit(10m)
  tab = arrive()
  tab.click("Pause")
  visitor.use_key(tab, "Core", "down")
  tab.click("Year by year")
  tab.click("New seed")
  for (width, height) in visitor.screens {
    tab.resize(width, height)
    expect_clear(tab, width, height, "#years", ".controls, #timeline, #question, #tray, #year")
    if visitor.tables.has((width, height)) { expect_clear(tab, width, height, "#years", "#stage") }
  }
}

// Another visitor may pull a core or put one away between the two halves of a double tap.
test "on any screen, the question is clear of wherever a control is or has been" {
  set_time_limit(10m)
  tab = arrive()
  tab.click("Pause")
  for (width, height) in visitor.screens {
    tab.resize(width, height)
    var spots = tab.bounding_boxes(css(".controls, #timeline, #stage button"))
    tab.press_in(css("canvas"), "right")
    spots.extend(tab.bounding_boxes(css(".controls, #timeline, #stage button, #tray button")))
    if visitor.tables.has((width, height)) { spots.push(tab.bounding_box(css("#tray"))) }
    tab.click("New seed")
    for has_core in [true, false] {
      expect (width, spots.any(spot => spot.overlaps(tab.bounding_box("Start over"))))
        == (width, false)
      stage = if visitor.tables.has((width, height)) { "#stage" } else { "#stage button" }
      expect_clear(tab, width, height, "#question", "{stage}, .controls, #timeline, #tray, #year")
      expect not tab.overflows_horizontally(css("#question, #question *"))
      tab.click(if has_core { "Put the core away" } else { "Keep this tree" })
    }
  }
}

// Drags the rows up by this many pixels, and holds still so that they don't coast.
fn drag_rows(tab: BrowserTab, up: F64) {
  grip = middle_of(tab, css("#rows")) + point(0.0, 40.0)
  tab.finger_down(css("main"), grip.x, grip.y)
  tab.finger_move(css("main"), grip.x, grip.y - up)
  wait(500ms)
  tab.finger_up()
}

test "on a short phone, the trunk can be seen beside a core, and the list can be read and used" {
  set_time_limit(10m)
  (width, height) = each((375, 553), (320, 550), (568, 320))
  tab = arrive(width: width, height: height)
  tab.click("Pause")
  tab.press_in(css("canvas"), "right")
  wait(4s)
  visitor.look(tab)
  for side in [-50.0, 50.0] {
    expect visitor.is_wood(visitor.color(tab, middle_of(tab, css("#pith")) + point(side, 8.0)))
  }

  expect not tab.bounding_box(css("#keys")).overlaps(tab.bounding_box(css("#pith")))
  tab.click("Year by year")
  expect [1727, 1728, 1729].all(year => shows_row(tab, row_of(year)))
  for year in [1750, 1757] {
    for _ in 0..12 {
      if not shows_row(tab, row_of(year)) { drag_rows(tab, 70.0) }
    }

    expect shows_row(tab, row_of(year))
    visitor.tap_at(tab, middle_of(tab, row_of(year)))
    expect visitor.dates(tab)[0] == "{year}"
  }

  visitor.tap_with(tab, "Close", 1)
  expect tab.count(css("#years")) == 0
}

// These are in order from left to right.
fn stand_apart(boxes: [BoundingBox]) -> Bool {
  var end = 0.0
  for box in boxes {
    if box.x < end + 4.0 { return false }
    end = box.x + box.width
  }

  true
}

// What's wrong with the slider, the controls and the hint, as they stand.
fn crowding(tab: BrowserTab) -> List<Text> {
  var found = List<Text>()
  if tab.bounding_box(css("#track")).width < 120.0 { found.push("the slider is too short") }
  if not stand_apart(tab.bounding_boxes(css("#track span"))) { found.push("its words touch") }
  panel = tab.bounding_box(css("#timeline"))
  if not tab.bounding_boxes(css("#timeline button"))
      .all(button => visitor.is_inside(button, panel)) {
    found.push("a button is outside its panel")
  }

  for box in overlapping(tab.bounding_boxes(css("button, input, #hint, #keys"))) {
    found.push("{box} covers something")
  }

  found
}

test "in a narrow window, the slider reaches every year, and nothing covers the hint" {
  set_time_limit(10m)
  tab = arrive(width: 620, height: 600)
  visitor.use_key(tab, "Scorch", "right")
  visitor.let_pass(tab, 66)
  var years = Set<Text>()
  for x in 0..=tab.bounding_box(css("#track")).width.to_int_clamped(0, 620) {
    tab.point_at(css("#track"), F64(x), 10.0)
    tab.pointer_down()
    tab.pointer_up()
    years.add(visitor.dates(tab)[0])
  }

  expect years.size == 97
  for has_core in [false, true] {
    if has_core { visitor.use_key(tab, "Core", "left") }
    for (width, height) in [(620, 600), (600, 590), (683, 650), (580, 500)] {
      tab.resize(width, height)
      expect (width, crowding(tab)) == (width, [])
      expect tab.count(css(".mark")) == 2 and stand_apart(tab.bounding_boxes(css(".mark")))
    }
  }
}

// The page serves every window that's at least 320 by 550, or 568 by 320. These are the corners of
// that, the tightest on each side of the style sheet's breaks, and some others at random.
fn windows() -> List<(Int, Int)> {
  var found = copy visitor.screens, dice = random.new(1)
  for width in [320, 568, 581, 700, 3000] {
    for height in [320, 450, 550, 568, 581, 600, 620, 640, 700, 760, 2000] {
      found.push((width, height))
    }
  }

  for _ in 0..30 { found.push((320 + dice.below(700), 320 + dice.below(600))) }
  found.filter(((width, height)) => width >= 568 or height >= 550)
}

// The table is paused in 1757, with a core in the tray and the longest of the tools' hints.
fn arrive_with_core() -> BrowserTab {
  tab = arrive()
  tab.click("Pause")
  tab.press_in(css("canvas"), "right")
  tab.click("Fence post")
  tab
}

test "in every window, the trunk of 1757 is 100 pixels across, and the hint is clear of its handle" {
  set_time_limit(10m)
  (tab, grown) = (arrive_with_core(), Exhibit(1, 31).tree)
  if each(false, true) { tab.click("New seed") }
  for (width, height) in windows() {
    tab.resize(width, height)
    eye = visitor.camera_at_rest(tab, grown)
    expect (width, height, 2.0 * edge.radius(grown.nodes) * eye.scale() >= 100.0)
      == (width, height, true)
    pith = eye.to_screen(plane.pith)
    handle = BoundingBox { x: pith.x - 24.0, y: pith.y - 24.0, width: 48.0, height: 48.0 }
    expect (width, height, handle.overlaps(tab.bounding_box(css("#hint"))))
      == (width, height, false)
  }
}

test "in every window, the list shows three whole rows, and scrolls to its last" {
  set_time_limit(10m)
  tab = arrive_with_core()
  tab.click("Year by year")
  if each(false, true) { tab.click("New seed") }
  for (width, height) in windows() {
    tab.resize(width, height)
    expect_clear(tab, width, height, "#years", ".controls, #timeline, #question, #tray")
    for (years, down) in [([1755, 1757], 5000.0), ([1727, 1729], -5000.0)] {
      tab.scroll_by(css("thead"), 0.0, down)
      expect (width, height, years.all(year => shows_row(tab, row_of(year))))
        == (width, height, true)
    }

    expect (width, height, tab.overflows_horizontally(css("#rows"))) == (width, height, false)
  }
}

type Showing = nothing | core | core_and_question

test "in every window, the slider has room, and no control covers another or the hint" {
  set_time_limit(10m)
  tab = arrive()
  tab.click("Pause")

  // A dead tree has the longest hint of all.
  visitor.burn_all_round(tab)
  showing = each(Showing.all)
  if showing != :nothing { visitor.use_key(tab, "Core", "right") }
  tab.click("Scorch")
  if showing == :core_and_question { tab.click("New seed") }
  expect tab.has_text(css("#hint"), "This tree grows no more")
  for (width, height) in windows() {
    tab.resize(width, height)
    expect (width, height, crowding(tab)) == (width, height, [])
    expect tab.bounding_boxes(css("button, #hint"))
      .all(box => visitor.is_in_window(box, width, height))
  }
}

test "a short upright window loses its title and portrait, and then its caption" {
  set_time_limit(10m)
  tab = arrive()
  tab.click("Pause")
  for (height, has_title, has_caption) in [
    (760, true, true),
    (759, false, true),
    (620, false, true),
    (619, false, false),
  ] {
    tab.resize(375, height)
    shown = ["h1", "#portrait", "#story"].map(part => tab.is_visible(css(part)))
    expect (height, shown) == (height, [has_title, has_title, has_caption])
  }
}

test "in a narrow window the list covers the trunk, and hides the hint and then the zoom buttons" {
  set_time_limit(10m)
  tab = arrive_with_core()
  tab.click("Year by year")
  for (width, is_over_trunk, has_zoom_buttons) in [
    (581, false, true),
    (580, true, true),
    (501, true, true),
    (500, true, false),
  ] {
    tab.resize(width, 800)
    overlaps = tab.bounding_box(css("#years")).overlaps(tab.bounding_box(css("#stage")))
    expect (width, overlaps, tab.is_visible(css("#hint")), tab.is_visible("Zoom in"))
      == (width, is_over_trunk, not is_over_trunk, has_zoom_buttons)
  }
}
