import test_tabs { BrowserTab, becomes_true, css, role, wait }
import ../rules/plane { point }
import ../visitor {
  arrive, let_pass, middle_of, move_finger, on_stage, put_finger, shows_row, tap_with, use_key,
}

with test_tabs

fn burn_fence_and_push(tab: BrowserTab) {
  use_key(tab, "Scorch", "right")
  use_key(tab, "Fence post", "left")
  use_key(tab, "Push", "up")
}

fn top_of_rows(tab: BrowserTab) -> F64 { tab.bounding_box(css("tbody")).y }

// Swipes the rows up by this many pixels in each of four frames, and lifts while still moving.
fn flick(tab: BrowserTab, pixels: F64) {
  grip = middle_of(tab, css("#rows"))
  tab.finger_down(css("main"), grip.x, grip.y)
  for step in 1..=4 {
    wait(16ms)
    tab.finger_move(css("main"), grip.x, grip.y - F64(step) * pixels)
  }

  tab.finger_up()
}

test "on a phone, three events in one year can all be read" {
  set_time_limit(10m)
  tab = arrive(width: 390, height: 800)
  tab.click("Pause")
  burn_fence_and_push(tab)
  use_key(tab, "Core", "down")
  tab.click("Year by year")
  tab.scroll_by(css("thead"), 0.0, 5000.0)
  expect tab.texts(css("tbody tr")).last() == "1757 4.4 mm Wet Fire, Fence post, Lean"
  expect not tab.overflows_horizontally(css(".data-table, td"))
}

test "the longest words of every column can be read in full, on any screen" {
  set_time_limit(10m)
  tab = arrive()
  tab.type("Rain", "0")
  let_pass(tab, 18)
  use_key(tab, "Scorch", "right")
  tab.type("Rain", "100")
  tab.click("Play")
  expect becomes_true(40s, () => tab.has_text(css("#story"), "The lips have met."))
  tab.click("Pause")
  burn_fence_and_push(tab)
  use_key(tab, "Fence post", "shift+left")
  use_key(tab, "Core", "down")
  tab.click("Year by year")
  all_events = "Healed, Fire, Fence post, Lean, Post pulled"
  for (width, height) in visitor.screens {
    tab.resize(width, height)
    tab.scroll_by(css("thead"), 0.0, 5000.0)
    for words in ["under 0.1 mm", "Downpour", all_events] { expect tab.texts(css("td")).has(words) }

    expect (width, tab.overflows_horizontally(css(".data-table, th, td"))) == (width, false)

    // The last row's events are inside the box that scrolls, and that's inside the window.
    list = tab.bounding_box(css(".data-table"))
    events = tab.bounding_box(css("td span", text: all_events))
    expect list.y <= events.y and events.y + events.height <= list.y + list.height
    expect visitor.is_in_window(list, width, height)
  }
}

test "the list stops nobody, shows whichever core is in the tray, and goes with it" {
  set_time_limit(10m)
  tab = arrive(width: 1440, height: 900)
  tab.click("Pause")
  use_key(tab, "Core", "down")
  tab.click("Year by year")
  expect tab.count(css("tbody tr")) == 31 and not tab.has_text(css("#years"), "Fire")
  wait(2s)
  tab.click("Scorch")
  visitor.touch(tab, on_stage(tab, 250.0, 0.0))
  visitor.drag(tab, middle_of(tab, css("#pith")), on_stage(tab, 420.0, 0.0))
  rows = tab.texts(css("tbody tr"))
  expect rows.size == 31 and rows[30].starts_with("1757 ") and rows[30].ends_with(" Fire")
  tab.click("Put the core away")
  expect tab.count(css("#years")) == 0
  use_key(tab, "Core", "down")
  expect tab.count(css("#tray")) == 1 and tab.count(css("#years")) == 0
}

test "the list can be read and closed by keyboard, and a tap doesn't take the keys from the trunk" {
  set_time_limit(10m)
  tab = arrive()
  tab.click("Pause")
  use_key(tab, "Core", "down")
  tab.press_in("Year by year", "enter")
  expect tab.is_focused(css("#rows"))
  tab.press("escape")
  expect tab.count(css("#years")) == 0 and tab.is_focused("Year by year")

  tab.press_in(css("canvas"), "left")
  tap_with(tab, "Year by year", 1)
  tab.press("escape")
  expect tab.count(css("#years")) == 1
  tap_with(tab, "Close", 1)
  expect tab.count(css("#years")) == 0 and tab.is_focused(css("canvas"))
}

test "one visitor can scroll the list while another draws a core, whoever began first" {
  set_time_limit(10m)
  tab = arrive()
  tab.click("Pause")
  use_key(tab, "Core", "down")
  tab.click("Year by year")
  wait(2s)
  (grip, pith) = (middle_of(tab, css("#rows")) + point(0.0, 60.0), middle_of(tab, css("#pith")))
  top = top_of_rows(tab)
  is_borer_first = each(false, true)
  if is_borer_first { put_finger(tab, pith, 1) }
  tab.finger_down(css("main"), grip.x, grip.y, finger: 2)
  for up in [30.0, 60.0] { tab.finger_move(css("main"), grip.x, grip.y - up, finger: 2) }
  if not is_borer_first { put_finger(tab, pith, 1) }
  move_finger(tab, pith + point(60.0, 0.0), 1)
  tab.finger_move(css("main"), grip.x, grip.y - 100.0, finger: 2)
  expect (top - top_of_rows(tab)).is_near(100.0, 2.0)
  tab.finger_up(1)
  expect 1 < tab.count(css("tbody tr")) < 31
}

test "a flicked list coasts, and its heading still takes a tap or a click" {
  set_time_limit(10m)
  tab = arrive()
  tab.click("Pause")
  use_key(tab, "Core", "down")
  tab.click("Year by year")
  tap_with(tab, role(:button, "Year"), 1)
  tab.click(role(:button, "Year"))
  expect tab.texts(css("td"))[0] == "1757"

  flick(tab, 15.0)
  top = top_of_rows(tab)
  wait(2s)
  expect top - top_of_rows(tab) > 100.0
}

test "a touch that stops a coasting list chooses no year, and the next one does" {
  set_time_limit(10m)
  tab = arrive()
  tab.click("Pause")
  use_key(tab, "Core", "down")
  tab.click("Year by year")
  grip = middle_of(tab, css("#rows"))
  flick(tab, 8.0)
  for is_chosen in [false, true] {
    tab.finger_down(css("main"), grip.x, grip.y)
    tab.finger_up()
    expect (tab.count(css("#looking-back")) == 1) == is_chosen
  }
}

const plaques_row = css("tr[aria-current=true]")

fn open_list_in_1823() -> BrowserTab {
  tab = visitor.arrive_at_fence(1823)
  use_key(tab, "Core", "right")
  tab.click("Year by year")
  wait(2s)
  expect not shows_row(tab, plaques_row)
  tab
}

test "the list scrolls to the row of a year that's chosen elsewhere, on any screen" {
  set_time_limit(10m)
  tab = open_list_in_1823()
  for target in [
    "Healed 1783", "Now", "Fence post 1757", "Earlier", css("#track"), "Later", css("#rod"),
  ] {
    tab.click(target)
    expect (target, shows_row(tab, plaques_row)) == (target, true)
  }

  // Choosing the same year again brings its row back, and the order of the rows doesn't matter.
  for _ in 0..2 { tab.click(role(:button, "Year")) }
  tab.scroll_by(css("thead"), 0.0, 5000.0)
  expect not shows_row(tab, plaques_row)
  tab.click(css("#rod"))
  expect shows_row(tab, plaques_row)
  for (width, height) in visitor.screens {
    tab.resize(width, height)
    for year in [1730, 1820] {
      visitor.choose_year(tab, year)
      expect (width, year, shows_row(tab, plaques_row)) == (width, year, true)
    }
  }
}

test "it stays put under a finger, after that lifts, and through a replay" {
  set_time_limit(10m)
  tab = open_list_in_1823()
  (grip, top) = (middle_of(tab, css("#rows")), top_of_rows(tab))
  tab.finger_down(css("main"), grip.x, grip.y, finger: 1)
  tap_with(tab, "Healed 1783", 2)
  tab.finger_move(css("main"), grip.x + 400.0, grip.y, finger: 1)
  wait(1s)
  tab.finger_up(1)
  tab.click("Play")
  wait(2s)
  expect visitor.dates(tab)[0] == "1785" and top_of_rows(tab) == top

  // Neither that finger nor a mouse is still on the list, though both were let go outside it.
  tab.point_at(css("main"), grip.x, grip.y)
  tab.pointer_down()
  tab.point_at(css("main"), grip.x + 400.0, grip.y)
  tab.pointer_up()
  tap_with(tab, "Healed 1783", 2)
  expect shows_row(tab, plaques_row)
}

test "a chosen year stops a coasting list at its row, and one that isn't listed moves nothing" {
  set_time_limit(10m)
  tab = open_list_in_1823()
  flick(tab, 25.0)
  tap_with(tab, "Fence post 1757", 1)
  wait(2s)
  expect shows_row(tab, plaques_row)
  tab.press_in(css("canvas"), "right")
  top = top_of_rows(tab)
  tab.click("Now")
  expect tab.count(css("tbody tr")) == 31 and top_of_rows(tab) == top
}

test "a core that stops inside a ring says that the ring is cut, in the list and in the tray" {
  set_time_limit(10m)
  tab = arrive(width: 1440, height: 900)
  tab.click("Pause")
  use_key(tab, "Core", "right")
  tab.click("Year by year")
  wait(6s)
  expect tab.texts(css("#row-14")) == ["1741 5.7 mm Wet"] and not tab.screen().contains("(cut)")
  pith = middle_of(tab, css("#pith"))
  visitor.drag(tab, pith, pith + point(104.0, 0.0))
  expect tab.texts(css("#summary")) == ["1727–1741 · 15 rings"]
  expect tab.texts(css("tbody td:nth-child(2)"))[13..] == ["4.8 mm", "0.8 mm (cut)"]
  visitor.choose_year(tab, 1741)
  expect tab.texts(css("#finding")) == ["1741: 0.8 mm (cut)"]
  tab.click("Now")
  visitor.drag(tab, pith, pith + point(112.0, 0.0))
  expect tab.texts(css("#row-14")) == ["1741 5.5 mm (cut) Wet"]
}

test "a ring that's the last of an earlier year isn't cut by a drag that goes past it" {
  set_time_limit(10m)
  tab = arrive(width: 1440, height: 900)
  tab.click("Pause")
  use_key(tab, "Core", "right")
  wait(6s)
  visitor.choose_year(tab, 1741)
  pith = middle_of(tab, css("#pith"))
  visitor.drag(tab, pith, pith + point(104.0, 0.0))
  expect tab.texts(css("#finding")) == ["1741: 0.8 mm (cut)"]
  visitor.drag(tab, pith, pith + point(125.0, 0.0))
  expect tab.texts(css("#summary, #finding")) == ["1727–1741 · 15 rings", "1741: 5.7 mm"]
  tab.click("Now")
  visitor.drag(tab, pith, pith + point(125.0, 0.0))
  tab.click("Year by year")
  expect tab.texts(css("#summary")) == ["1727–1743 · 17 rings"]
  expect tab.texts(css("tbody td:nth-child(2)"))[14..] == ["5.7 mm", "4.9 mm", "2.6 mm (cut)"]
}
