// A touch that was meant for a part of the page which has just gone.
import test_tabs { BoundingBox, BrowserTab, css, wait }
import ./rules/plane { Point, point }
import ./visitor { arrive, middle_of, move_finger, on_stage, put_finger, tap_at, tap_with, use_key }

with test_tabs

fn arrive_with(tool: Str, width: Int = 1440, height: Int = 900) -> BrowserTab {
  tab = arrive(width: width, height: height)
  for button in ["Pause", tool] { tab.click(button) }
  tab
}

fn double_tap(tab: BrowserTab, button: Str) {
  spot = middle_of(tab, button)
  tap_at(tab, spot)
  wait(150ms)
  tap_at(tab, spot)
}

// The slider has a mark for each thing that has been done to the tree.
fn marks(tab: BrowserTab) -> Int { tab.count(css(".mark")) }

type Stray = double_tap | held | late

test "a stray tap on Keep this tree doesn't burn it, though a fresh one there does" {
  set_time_limit(10m)
  tab = arrive_with("Scorch")
  tap_with(tab, "New seed", 2)
  spot = middle_of(tab, css("#keep"))
  match each(Stray.all) {
    :double_tap => double_tap(tab, "Keep this tree")
    :held => {
      tap_at(tab, spot)
      wait(150ms)
      put_finger(tab, spot, 2)
      wait(2s)
      move_finger(tab, on_stage(tab, 300.0, 0.0), 2)
      tab.finger_up(2)
    }
    :late => {
      wait(8100ms)
      tap_at(tab, spot)
    }
  }

  expect tab.count(css("#question")) == 0 and marks(tab) == 0
  wait(2s)
  tap_at(tab, spot)
  expect visitor.core_toward(tab, "right")[1..] == ["Fire 1757"]
}

test "the trunk takes a tap or a key right after Keep this tree" {
  set_time_limit(10m)
  tab = arrive_with("Scorch")
  for button in ["New seed", "Keep this tree"] { tap_with(tab, button, 2) }
  if each(false, true) {
    tab.press_in(css("canvas"), "right")
  } else {
    tap_at(tab, on_stage(tab, 250.0, 0.0))
  }

  expect visitor.core_toward(tab, "right")[1..] == ["Fire 1757"]
}

test "a double tap on Start over doesn't burn the seedling" {
  set_time_limit(10m)
  tab = arrive_with("Scorch")
  tap_with(tab, "New seed", 2)
  double_tap(tab, "Start over")
  expect tab.texts(css("#year")) == ["1728"] and marks(tab) == 0
}

test "a double tap on Put the core away sets no post" {
  set_time_limit(10m)
  tab = arrive_with("Core")
  tab.press_in(css("canvas"), "right")
  tab.click("Fence post")
  double_tap(tab, "Put the core away")
  expect tab.count(css("#tray")) == 0 and marks(tab) == 0
}

test "on a phone, a double tap on Close makes no fire" {
  set_time_limit(10m)
  tab = arrive_with("Core", width: 390, height: 800)
  tab.press_in(css("canvas"), "right")
  for button in ["Scorch", "Year by year"] { tab.click(button) }
  double_tap(tab, "Close")
  expect tab.count(css("#years")) == 0 and marks(tab) == 0
}

// This presses a button with no finger, as a screen reader does.
fn press(tab: BrowserTab, button: Str) { tab.fire_event(button, "click") }

// Brings out the tray, the list and the question, at a table that has settled, and chooses a tool.
fn open_everything(tab: BrowserTab, tool: Str) {
  wait(1100ms)
  for button in ["Now", "Pause", "Core"] { press(tab, button) }
  tab.press_in(css("canvas"), "right")
  for button in ["Year by year", "New seed", tool] { press(tab, button) }
}

table Exit   | part: Str {
  kept       | "#question"
  escaped    | "#question"
  unanswered | "#question"
  answered   | "#question"
  closed     | "#years"
  left       | "#years"
  with_tray  | "#years"
  put_away   | "#tray"
  replanted  | "#tray"
}

fn Exit.happen(self, tab: BrowserTab) {
  match self {
    :kept => press(tab, "Keep this tree")
    :escaped => tab.press_in("Keep this tree", "escape")
    :unanswered => wait(8s)
    :answered | :replanted => press(tab, "Start over")
    :closed => press(tab, "Close")
    :left => tab.press_in(css("#rows"), "escape")
    :with_tray | :put_away => press(tab, "Put the core away")
  }
}

// A box's middle and its corners, wherever they're now on bare ground or on the trunk.
fn bare_places(tab: BrowserTab, box: BoundingBox) -> List<Point> {
  (left, top) = (box.x + 2.0, box.y + 2.0)
  (right, bottom) = (box.x + box.width - 2.0, box.y + box.height - 2.0)
  others = tab.bounding_boxes(css(".panel, #portrait, #tray, button"))
  [
    point(left, top),
    point(right, top),
    point(left, bottom),
    point(right, bottom),
    point(left, top).mix(point(right, bottom), 0.5),
  ].filter(at => {
    finger = BoundingBox { x: at.x - 1.0, y: at.y - 1.0, width: 2.0, height: 2.0 }
    not others.any(other => other.overlaps(finger))
  })
}

test "however a part goes, its whole place is harmless for a second, and then works again" {
  set_time_limit(20m)
  (width, height, tool) = each((1440, 900, "Scorch"), (390, 800, "Fence post"), (800, 390, "Push"))
  tab = arrive(width: width, height: height)
  var tried = 0
  for exit in Exit.all {
    visitor.start_over(tab)
    open_everything(tab, tool)
    box = tab.bounding_box(css(exit.part))
    exit.happen(tab)
    (places, beside) = (bare_places(tab, box), on_stage(tab, 130.0, -50.0))
    for delay in [0ms, 950ms] {
      wait(delay)
      for at in places { visitor.drag(tab, at, beside) }
      expect (exit, delay, marks(tab)) == (exit, delay, 0)
    }

    at = places.first() else continue
    wait(100ms)
    visitor.drag(tab, at, beside)
    expect (exit, marks(tab)) == (exit, 1)
    tried += 1
  }

  expect tried >= 5
}

test "a newcomer's touch does nothing where the tray stood until the table tidied it away" {
  set_time_limit(10m)
  tab = arrive_with("Core")
  tab.press_in(css("canvas"), "right")
  spot = middle_of(tab, css("#tray h2"))
  wait(150500ms)
  for (delay, cores) in [(0s, 0), (1s, 1)] {
    wait(delay)
    tap_at(tab, spot)
    expect tab.count(css("#tray")) == cores
  }
}

// When the tray or the question goes, other buttons move into its room.
test "a double tap on any button wounds nothing, whatever someone else closes between the taps" {
  set_time_limit(20m)
  (width, height) = each((1440, 900), (390, 800))
  tab = arrive(width: width, height: height)
  open_everything(tab, "Scorch")
  for i in 0..tab.count(css("button")) {
    open_everything(tab, "Scorch")
    box = tab.bounding_boxes(css("button")).get(i) else continue
    spot = visitor.along(box, 0.5)
    tap_at(tab, spot)
    for closed in [none, some("Keep this tree"), some("Put the core away")] {
      if closed is some(button) and tab.is_visible(button) { press(tab, button) }
      wait(150ms)
      tap_at(tab, spot)
      expect (i, closed, marks(tab)) == (i, closed, 0)
    }
  }
}
