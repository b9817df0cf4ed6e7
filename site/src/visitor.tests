// What the page's tests do at the table, and how they tell one thing from another in the picture.
import test_tabs { BoundingBox, BrowserTab, TestColor, css, open_blank_tab, wait }
import ./camera { Area, Camera }
import ./rules/plane { Point, point }
import ./rules/specimens
import ./rules/tree { Tree }

// A GPU in software is slow, so there are few frames, and they're drawn only for `look`.
pub fn arrive(width: Int = 1000, height: Int = 700) -> BrowserTab {
  tab = open_blank_tab()
  tab.add_gpu()
  tab.resize(width, height)
  tab.set_frame_rate(4)
  tab.set_gpu_drawing(false)
  tab.visit("/")
  wait(500ms)
  tab
}

pub const tables: List<(Int, Int)> = [(1440, 900), (1920, 1080), (1024, 768), (1080, 1920)]
pub const screens = tables + [(1000, 640), (390, 800), (320, 640), (800, 390), (667, 375)]

pub fn is_inside(part: BoundingBox, panel: BoundingBox) -> Bool {
  panel.x <= part.x
    and part.x + part.width <= panel.x + panel.width
    and panel.y <= part.y
    and part.y + part.height <= panel.y + panel.height
}

pub fn is_in_window(box: BoundingBox, width: Int, height: Int) -> Bool {
  is_inside(box, BoundingBox { x: 0.0, y: 0.0, width: F64(width), height: F64(height) })
}

pub fn look(tab: BrowserTab) {
  tab.set_gpu_drawing(true)
  wait(250ms)
  tab.set_gpu_drawing(false)
}

// A place halfway down a box, from 0 at its left to 1 at its right.
pub fn along(box: BoundingBox, share: F64) -> Point {
  point(box.x + box.width * share, box.y + box.height / 2.0)
}

pub fn middle_of(tab: BrowserTab, target: Str) -> Point { along(tab.bounding_box(target), 0.5) }

pub fn color(tab: BrowserTab, at: Point) -> TestColor { tab.color_at(css("canvas"), at.x, at.y) }

pub fn colors_along(tab: BrowserTab, from: Point, to: Point, count: Size) -> List<TestColor> {
  List.filled_by(count, i => color(tab, from.mix(to, F64(i) / F64(count - 1))))
}

pub fn is_wood(seen: TestColor) -> Bool {
  seen.r > 110 and seen.r > seen.g + 20 and seen.g > seen.b + 15
}

pub fn is_bark(seen: TestColor) -> Bool {
  45 < seen.r < 140 and seen.r * 4 > seen.g * 5 and seen.g > seen.b
}

pub fn is_cambium(seen: TestColor) -> Bool { seen.g > 150 and seen.g > seen.r }

pub fn is_char(seen: TestColor) -> Bool { seen.r < 50 and seen.g < 45 and seen.b < 45 }
pub fn is_flame(seen: TestColor) -> Bool { seen.r > 245 and seen.b < seen.r - 60 }

// It pales the ground, whose red needles still show through it.
pub fn is_ghost(seen: TestColor) -> Bool {
  55 < seen.b < 115 and seen.r < 130 and seen.r < seen.b + 45
}

pub fn is_post(seen: TestColor) -> Bool { 110 < seen.r < 190 and 0 <= seen.b - seen.r < 12 }

// A place on the screen, measured from the middle of the stage.
pub fn on_stage(tab: BrowserTab, x: F64, y: F64) -> Point {
  middle_of(tab, css("#stage")) + point(x, y)
}

// Waits for the page's camera to come to rest on this tree, and gives one like it.
pub fn camera_on(tab: BrowserTab, grown: Tree) -> Camera {
  wait(4s)
  camera_at_rest(tab, grown)
}

pub fn camera_at_rest(tab: BrowserTab, grown: Tree) -> Camera {
  stage = tab.bounding_box(css("#stage"))
  area = Area { center: middle_of(tab, css("#stage")), size: point(stage.width, stage.height) }
  Camera.framing(grown.nodes, area)
}

pub fn drag(tab: BrowserTab, from: Point, to: Point) {
  tab.point_at(css("canvas"), from.x, from.y)
  tab.pointer_down()
  tab.point_at(css("canvas"), to.x, to.y)
  tab.pointer_up()
}

pub fn touch(tab: BrowserTab, at: Point) { drag(tab, at, at) }

pub fn put_finger(tab: BrowserTab, at: Point, finger: Int) {
  tab.finger_down(css("canvas"), at.x, at.y, finger: finger)
}

pub fn move_finger(tab: BrowserTab, to: Point, finger: Int) {
  tab.finger_move(css("canvas"), to.x, to.y, finger: finger)
}

pub fn tap_with(tab: BrowserTab, button: Str, finger: Int) {
  tab.finger_down(button, 10.0, 10.0, finger: finger)
  tab.finger_up(finger)
}

// Taps whatever is at this place on the screen.
pub fn tap_at(tab: BrowserTab, at: Point) {
  tab.finger_down(css("main"), at.x, at.y, finger: 2)
  tab.finger_up(2)
}

// Drags a whole core from the pith to the right, in a window of the usual size.
pub fn bore(tab: BrowserTab) {
  drag(tab, middle_of(tab, css("#pith")), on_stage(tab, 280.0, 0.0))
}

pub fn start_over(tab: BrowserTab) {
  tab.click("New seed")
  tab.click("Start over")
}

// Lets a multiple of six years go by, and then pauses until the camera has caught up.
pub fn let_pass(tab: BrowserTab, years: Int) {
  tab.click("Hurry")
  wait(1s * (years / 6))
  tab.click("Pause")
  wait(2s)
}

pub fn use_key(tab: BrowserTab, tool: Str, side: Str) {
  tab.click(tool)
  tab.press_in(css("canvas"), side)
}

pub fn burn_all_round(tab: BrowserTab) {
  tab.click("Scorch")
  for side in specimens.all_round { touch(tab, middle_of(tab, css("#pith")) + side * 120.0) }
  expect tab.has_text(css("#story"), "the tree has died")
}

// A tree of 1823 that has been burned, fenced, starved of rain and pushed. The table is paused.
pub fn arrive_in_1823() -> BrowserTab {
  tab = arrive(width: 1440, height: 900)
  use_key(tab, "Scorch", "right")
  let_pass(tab, 12)
  use_key(tab, "Fence post", "up")
  let_pass(tab, 12)
  tab.type("Rain", "0")
  let_pass(tab, 6)
  tab.type("Rain", "50")
  for _ in 0..2 { use_key(tab, "Push", "left") }
  let_pass(tab, 36)
  tab.click("Core")
  tab
}

// The tree of `specimens.fenced_in_1757`. The table is paused, and Fence post is chosen.
pub fn arrive_at_fence(calendar_year: Int) -> BrowserTab {
  tab = arrive(width: 1440, height: 900)
  tab.click("Pause")
  use_key(tab, "Fence post", "right")
  let_pass(tab, calendar_year - 1757)
  tab
}

// Pulls a whole core, and reads its summary and its labels.
pub fn core_toward(tab: BrowserTab, side: Str) -> List<Text> {
  use_key(tab, "Core", side)
  tab.texts(css("#summary, .flag"))
}

// The plaque's year, and the one that it's looking back from.
pub fn dates(tab: BrowserTab) -> List<Text> { tab.texts(css("#year, #looking-back")) }

pub fn choose_year(tab: BrowserTab, calendar_year: Int) {
  tab.type(css("#track input"), "{calendar_year}")
}

pub fn row_of(calendar_year: Int) -> Text { css("#row-{calendar_year - 1727}") }

// Whether all of this row is in the list, and clear of its heading.
pub fn shows_row(tab: BrowserTab, target: Str) -> Bool {
  (list, row) = (tab.bounding_box(css("#rows")), tab.bounding_box(target))
  heading = tab.bounding_boxes(css("th"))[0]
  heading.y + heading.height <= row.y + 1.0 and row.y + row.height <= list.y + list.height + 1.0
}

// A row of the forest floor, well clear of a young trunk.
pub fn floor_colors(tab: BrowserTab) -> List<TestColor> {
  colors_along(tab, point(200.0, 20.0), point(800.0, 20.0), 20)
}

pub fn new_wood(tab: BrowserTab) -> F64 {
  tab.texts(css("#wood"))[0].strip_suffix(" cm²")?.to_float() else panic("it isn't an area")
}

// A place on the core in the tray, from 0 at its pith to 1 at its other end.
pub fn along_slot(tab: BrowserTab, share: F64) -> Point {
  along(tab.bounding_box(css("#slot")), share)
}

// A place in the portrait, measured from the foot of the tree in heights of the portrait.
pub fn in_portrait(tab: BrowserTab, right: F64, up: F64) -> Point {
  middle_of(tab, css("#portrait"))
    + point(right, 0.38 - up) * tab.bounding_box(css("#portrait")).height
}

pub fn is_foliage(seen: TestColor) -> Bool { seen.g > seen.r + 20 and seen.g > seen.b + 20 }

// Wood is never as blue as it is under a raindrop.
pub fn shows_raindrops(tab: BrowserTab) -> Bool {
  middle = middle_of(tab, css("#stage"))
  [-100.0, -60.0, -20.0, 20.0, 60.0, 100.0].any(y => {
    row = colors_along(tab, middle + point(-140.0, y), middle + point(140.0, y), 140)
    row.any(seen => seen.b * 3 > seen.r * 2)
  })
}
