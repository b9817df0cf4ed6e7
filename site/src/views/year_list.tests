import test_tabs { BrowserTab, becomes_true, css, role, wait }
import ../rules/plane { point }
import ../visitor {
  arrive, let_pass, middle_of, move_finger, on_stage, put_finger, tap_with, use_key,
}

with test_tabs

fn burn_fence_and_push(tab: BrowserTab) {
  use_key(tab, "Scorch", "right")
  use_key(tab, "Fence post", "left")
  use_key(tab, "Push", "up")
}

test "on a phone, three events in one year can all be read" {
  set_time_limit(10m)
  tab = arrive(width: 390, height: 800)
  tab.click("Pause")
  burn_fence_and_push(tab)
  use_key(tab, "Core", "down")
  tab.click("Year by year")
  tab.scroll_by(css("thead"), 0.0, 5000.0)
  expect tab.texts(css("tbody tr")).last() == "1757 4.4 mm Wet Fire, Fence post, Lean"
  expect not tab.overflows_horizontally(css(".data-table, td"))
}

test "the longest words of every column can be read in full, on any screen" {
  set_time_limit(10m)
  tab = arrive()
  tab.type("Rain", "0")
  let_pass(tab, 18)
  use_key(tab, "Scorch", "right")
  tab.type("Rain", "100")
  tab.click("Play")
  expect becomes_true(40s, () => tab.has_text(css("#story"), "The lips have met."))
  tab.click("Pause")
  burn_fence_and_push(tab)
  use_key(tab, "Fence post", "shift+left")
  use_key(tab, "Core", "down")
  tab.click("Year by year")
  all_events = "Healed, Fire, Fence post, Lean, Post pulled"
  for (width, height) in visitor.screens {
    tab.resize(width, height)
    tab.scroll_by(css("thead"), 0.0, 5000.0)
    for words in ["under 0.1 mm", "Downpour", all_events] { expect tab.texts(css("td")).has(words) }

    expect (width, tab.overflows_horizontally(css(".data-table, th, td"))) == (width, false)

    // The last row's events are inside the box that scrolls, and that's inside the window.
    list = tab.bounding_box(css(".data-table"))
    events = tab.bounding_box(css("td span", text: all_events))
    expect list.y <= events.y and events.y + events.height <= list.y + list.height
    expect visitor.is_in_window(list, width, height)
  }
}

test "the list stops nobody, shows whichever core is in the tray, and goes with it" {
  set_time_limit(10m)
  tab = arrive(width: 1440, height: 900)
  tab.click("Pause")
  use_key(tab, "Core", "down")
  tab.click("Year by year")
  expect tab.count(css("tbody tr")) == 31 and not tab.has_text(css("#years"), "Fire")
  wait(2s)
  tab.click("Scorch")
  visitor.touch(tab, on_stage(tab, 250.0, 0.0))
  visitor.drag(tab, middle_of(tab, "#pith"), on_stage(tab, 420.0, 0.0))
  rows = tab.texts(css("tbody tr"))
  expect rows.size == 31 and rows[30].starts_with("1757 ") and rows[30].ends_with(" Fire")
  tab.click("Put the core away")
  expect tab.count(css("#years")) == 0
  use_key(tab, "Core", "down")
  expect tab.count(css("#tray")) == 1 and tab.count(css("#years")) == 0
}

test "the list can be read and closed by keyboard, and a tap doesn't take the keys from the trunk" {
  set_time_limit(10m)
  tab = arrive()
  tab.click("Pause")
  use_key(tab, "Core", "down")
  tab.press_in("Year by year", "enter")
  expect tab.is_focused(css("#rows"))
  tab.press("escape")
  expect tab.count(css("#years")) == 0 and tab.is_focused("Year by year")

  tab.press_in(css("canvas"), "left")
  tap_with(tab, "Year by year", 1)
  tab.press("escape")
  expect tab.count(css("#years")) == 1
  tap_with(tab, "Close", 1)
  expect tab.count(css("#years")) == 0 and tab.is_focused(css("canvas"))
}

test "the list covers nothing that anyone else needs, except a phone's trunk" {
  set_time_limit(10m)
  tab = arrive()
  tab.click("Pause")
  use_key(tab, "Core", "down")
  tab.click("Year by year")
  tab.click("New seed")
  for (width, height) in visitor.screens {
    tab.resize(width, height)
    list = tab.bounding_box(css("#years"))
    var others = tab.bounding_boxes(css(".controls, #timeline, #question, #tray, #year"))
    if visitor.tables.has((width, height)) { others.push(tab.bounding_box(css("#stage"))) }
    expect (width, others.any(box => box.overlaps(list))) == (width, false)
  }
}

test "one visitor can scroll the list while another draws a core, whoever began first" {
  set_time_limit(10m)
  tab = arrive()
  tab.click("Pause")
  use_key(tab, "Core", "down")
  tab.click("Year by year")
  wait(2s)
  (grip, pith) = (middle_of(tab, "#rows") + point(0.0, 60.0), middle_of(tab, "#pith"))
  top = tab.bounding_box(css("tbody")).y
  is_borer_first = each(false, true)
  if is_borer_first { put_finger(tab, pith, 1) }
  tab.finger_down(css("main"), grip.x, grip.y, finger: 2)
  for up in [30.0, 60.0] { tab.finger_move(css("main"), grip.x, grip.y - up, finger: 2) }
  if not is_borer_first { put_finger(tab, pith, 1) }
  move_finger(tab, pith + point(60.0, 0.0), 1)
  tab.finger_move(css("main"), grip.x, grip.y - 100.0, finger: 2)
  expect (top - tab.bounding_box(css("tbody")).y).is_near(100.0, 2.0)
  tab.finger_up(1)
  expect 1 < tab.count(css("tbody tr")) < 31
}

test "a flicked list coasts, and its heading still takes a tap or a click" {
  set_time_limit(10m)
  tab = arrive()
  tab.click("Pause")
  use_key(tab, "Core", "down")
  tab.click("Year by year")
  tap_with(tab, role(:button, "Year"), 1)
  tab.click(role(:button, "Year"))
  expect tab.texts(css("td"))[0] == "1757"

  grip = middle_of(tab, "#rows")
  tab.finger_down(css("main"), grip.x, grip.y)
  for step in 1..=4 {
    wait(16ms)
    tab.finger_move(css("main"), grip.x, grip.y - F64(step) * 15.0)
  }

  tab.finger_up()
  top = tab.bounding_box(css("tbody")).y
  wait(2s)
  expect top - tab.bounding_box(css("tbody")).y > 100.0
}

test "a touch that stops a coasting list chooses no year, and the next one does" {
  set_time_limit(10m)
  tab = arrive()
  tab.click("Pause")
  use_key(tab, "Core", "down")
  tab.click("Year by year")
  grip = middle_of(tab, "#rows")
  tab.finger_down(css("main"), grip.x, grip.y)
  for step in 1..=4 {
    wait(16ms)
    tab.finger_move(css("main"), grip.x, grip.y - F64(step) * 8.0)
  }

  tab.finger_up()
  for is_chosen in [false, true] {
    tab.finger_down(css("main"), grip.x, grip.y)
    tab.finger_up()
    expect (tab.count(css("#looking-back")) == 1) == is_chosen
  }
}
