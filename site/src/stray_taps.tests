// A touch that was meant for a part of the page which has just gone.
import test_tabs { BrowserTab, css, wait }
import ./rules/plane { Point, point }
import ./visitor { arrive, middle_of, move_finger, on_stage, put_finger, tap_at, tap_with, use_key }

with test_tabs

fn arrive_with(tool: Str, width: Int = 1440, height: Int = 900) -> BrowserTab {
  tab = arrive(width: width, height: height)
  for button in ["Pause", tool] { tab.click(button) }
  tab
}

fn center_of(tab: BrowserTab, button: Str) -> Point {
  box = tab.bounding_box(button)
  point(box.x + box.width / 2.0, box.y + box.height / 2.0)
}

fn double_tap(tab: BrowserTab, button: Str) {
  spot = center_of(tab, button)
  tap_at(tab, spot)
  wait(150ms)
  tap_at(tab, spot)
}

// The slider has a mark for each thing that has been done to the tree.
fn marks(tab: BrowserTab) -> Int { tab.count(css(".mark")) }

type Stray = double_tap | held | late

test "a stray tap on Keep this tree doesn't burn it, though a fresh one there does" {
  set_time_limit(10m)
  tab = arrive_with("Scorch")
  tap_with(tab, "New seed", 2)
  spot = middle_of(tab, "#keep")
  match each(Stray.all) {
    :double_tap => double_tap(tab, "Keep this tree")
    :held => {
      tap_at(tab, spot)
      wait(150ms)
      put_finger(tab, spot, 2)
      wait(2s)
      move_finger(tab, on_stage(tab, 300.0, 0.0), 2)
      tab.finger_up(2)
    }
    :late => {
      wait(8100ms)
      tap_at(tab, spot)
    }
  }

  expect tab.count(css("#question")) == 0 and marks(tab) == 0
  wait(2s)
  tap_at(tab, spot)
  expect visitor.core_toward(tab, "right")[1..] == ["Fire 1757"]
}

test "the trunk takes a tap or a key right after Keep this tree" {
  set_time_limit(10m)
  tab = arrive_with("Scorch")
  for button in ["New seed", "Keep this tree"] { tap_with(tab, button, 2) }
  if each(false, true) {
    tab.press_in(css("canvas"), "right")
  } else {
    tap_at(tab, on_stage(tab, 250.0, 0.0))
  }

  expect visitor.core_toward(tab, "right")[1..] == ["Fire 1757"]
}

test "a double tap on Start over doesn't burn the seedling" {
  set_time_limit(10m)
  tab = arrive_with("Scorch")
  tap_with(tab, "New seed", 2)
  double_tap(tab, "Start over")
  expect tab.texts(css("#year")) == ["1728"] and marks(tab) == 0
}

test "a double tap on Put the core away sets no post" {
  set_time_limit(10m)
  tab = arrive_with("Core")
  tab.press_in(css("canvas"), "right")
  tab.click("Fence post")
  double_tap(tab, "Put the core away")
  expect tab.count(css("#tray")) == 0 and marks(tab) == 0
}

test "on a phone, a double tap on Close makes no fire" {
  set_time_limit(10m)
  tab = arrive_with("Core", width: 390, height: 800)
  tab.press_in(css("canvas"), "right")
  for button in ["Scorch", "Year by year"] { tab.click(button) }
  double_tap(tab, "Close")
  expect tab.count(css("#years")) == 0 and marks(tab) == 0
}
