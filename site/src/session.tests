// Several people at the table at once.
import test_tabs { BrowserTab, css, wait }
import ./visitor { arrive, bore, middle_of, move_finger, on_stage, put_finger, tap_with }

with test_tabs

test "one visitor's zoom doesn't turn another's resting finger into a push" {
  set_time_limit(10m)
  tab = arrive()
  tab.click("Push")
  put_finger(tab, on_stage(tab, -220.0, 0.0), 1)
  tab.click("Zoom in")
  move_finger(tab, on_stage(tab, -220.0, 1.0), 1)
  expect tab.has_text(css("#story"), "Pale wood in spring")
}

type Upset = button | wheel | new_seed | tray | growth

test "however the view moves, a finger acts where it is, and by as much as it has moved" {
  set_time_limit(10m)
  tab = arrive()
  (borer, pusher) = (point(700.0, 150.0), point(300.0, 250.0))
  put_finger(tab, borer, 1)
  tab.click("Push")
  put_finger(tab, pusher, 2)
  tab.click("Core")
  match each(Upset.all) {
    :button => tab.click("Zoom in")
    :wheel => tab.scroll_by(css("canvas"), 0.0, -400.0)
    :new_seed => visitor.start_over(tab)
    :tray => tab.press_in(css("canvas"), "right")
    :growth => tab.click("Hurry")
  }

  wait(9s)
  expect middle_of(tab, css(".reading")).x.is_near(borer.x, 1.0)
  move_finger(tab, pusher + point(0.0, 1.0), 2)
  expect tab.has_text(css("#story"), "Pale wood in spring")
}

test "a line from the pith doesn't burn the tree while someone else is looking closer" {
  set_time_limit(10m)
  tab = arrive()
  tab.click("Look closer")
  put_finger(tab, on_stage(tab, -220.0, 0.0), 1)
  tab.click("Scorch")
  bore(tab)
  expect tab.has_text(css("#story"), "Pale wood in spring")
}

test "a line from the pith pulls a core, whatever another finger holds and whichever tool is chosen" {
  set_time_limit(10m)
  tab = arrive()
  tab.click("Pause")
  other = each(Tool.all)
  tab.click(other.label)
  put_finger(tab, on_stage(tab, -220.0, 0.0), 1)
  for chosen in Tool.all {
    // Two fingers that both look closer are a pinch.
    if other == :look and chosen == :look { continue }
    tab.click(chosen.label)
    bore(tab)
    expect tab.texts(css("#summary")) == ["1727–1757 · 31 rings"]
    tab.click("Put the core away")
  }
}

test "the list of years stays open for someone who's reading it by keyboard" {
  set_time_limit(10m)
  tab = arrive()
  tab.click("Pause")
  tab.press_in(css("canvas"), "right")
  tab.press_in("Year by year", "enter")
  for _ in 0..8 {
    tab.press("down")
    wait(20s)
  }

  expect tab.count(css("#years")) == 1
}

// A screen reader presses a button with a bare click, and no pointer or key.
type Sign = bare_click | key_in_list | key_on_button | dial | wheel | touch | long_look

test "any sign of a visitor keeps the table from being tidied" {
  set_time_limit(20m)
  tab = arrive()
  tab.click("Pause")
  tab.press_in(css("canvas"), "right")
  tab.click("Look closer")
  put_finger(tab, on_stage(tab, -220.0, 0.0), 1)

  // Tidying takes two of these waits with nothing noticed between them.
  wait(80s)
  for sign in Sign.all {
    match sign {
      :bare_click => tab.fire_event("Year by year", "click")
      :key_in_list => tab.press("escape")
      :key_on_button => tab.press_in("Pause", "tab")
      :dial => tab.type("Rain", "40")
      :wheel => tab.scroll_by(css("canvas"), 0.0, -100.0)
      :touch => tab.click(css("h1"))
      :long_look => move_finger(tab, on_stage(tab, -100.0, 0.0), 1)
    }

    wait(80s)
    expect (sign, tab.count(css("#tray"))) == (sign, 1)
  }

  wait(80s)
  expect tab.count(css("#tray")) == 0
}

test "tidying puts the tool back to Core, so a newcomer's first touch makes no fire" {
  set_time_limit(10m)
  tab = arrive()
  tab.click("Pause")
  tab.click("Scorch")
  wait(149s)
  expect tab.texts(css(".tools [aria-pressed=true]")) == ["Scorch"]
  wait(2s)
  expect tab.texts(css(".tools [aria-pressed=true]")) == ["Core"]
  visitor.touch(tab, on_stage(tab, 220.0, 0.0))
  expect tab.count(css("#tray")) == 1 and tab.count(css(".flag.fire")) == 0

  // The newcomer's own choice stays.
  tap_with(tab, "Push", 1)
  wait(1s)
  expect tab.texts(css(".tools [aria-pressed=true]")) == ["Push"]
}

test "a tool can be chosen while someone else's finger is on the trunk" {
  set_time_limit(10m)
  tab = arrive()
  put_finger(tab, on_stage(tab, -100.0, 0.0), 1)
  tap_with(tab, "Scorch", 2)
  expect tab.texts(css("#hint")) == ["Touch the bark to scorch that side"]

  // The other finger may be on the move, too.
  move_finger(tab, on_stage(tab, -100.0, 80.0), 1)
  tab.finger_down("Push", 10.0, 10.0, finger: 2)
  move_finger(tab, on_stage(tab, -100.0, 160.0), 1)
  tab.finger_up(2)
  expect tab.attribute("Push", "aria-pressed") == "true"
}

test "each kind of button takes a tap just once, with or without another finger on the table" {
  set_time_limit(10m)
  tab = arrive()
  tab.press_in(css("canvas"), "right")
  if each(false, true) { tab.finger_down(css("h1"), 5.0, 5.0, finger: 1) }
  for button in ["Pause", "Push"] {
    tap_with(tab, button, 2)
    expect tab.attribute(button, "aria-pressed") == "true"
  }

  // One step out undoes just one step in.
  tap_with(tab, "Zoom in", 2)
  tab.press_in("Zoom out", "enter")
  expect tab.is_disabled("Zoom out")

  for (button, selector, count) in [
    ("Year by year", "#years", 1),
    ("Close", "#years", 0),
    ("Put the core away", "#tray", 0),
  ] {
    tap_with(tab, button, 2)
    expect tab.count(css(selector)) == count
  }

  // A finger that slides off a button has changed its mind.
  tap_with(tab, "New seed", 2)
  tab.finger_down("Start over", 10.0, 10.0, finger: 2)
  tab.finger_move("Start over", -60.0, 10.0, finger: 2)
  tab.finger_up(2)
  expect tab.texts(css("#age")) == ["31"]
  tap_with(tab, "Start over", 2)
  expect tab.texts(css("#age")) == ["1"]
}

test "the forest is at work from the moment that the page opens, until someone touches it" {
  set_time_limit(10m)
  tab = arrive(width: 1440, height: 900)
  is_touched = each(false, true)
  if is_touched { tap_with(tab, "Play", 1) }
  wait(10s)
  tab.click("Pause")
  expect visitor.core_toward(tab, "left").join(", ")
    == if is_touched {
      "1727–1767 · 41 rings"
    } else {
      "1727–1767 · 38 rings · 3 missing, Fire 1764, Missing 1765–1767"
    }
}

test "with Look closer, an arrow key moves the view by 80 pixels, but only once it's zoomed in" {
  set_time_limit(10m)
  tab = arrive(width: 1440, height: 900)
  for button in ["Pause", "Look closer"] { tab.click(button) }
  wait(6s)
  expect_key_to_move_handle(tab, "right", point(0.0, 0.0))
  tab.click("Zoom in")
  expect_key_to_move_handle(tab, "right", point(-80.0, 0.0))
  expect_key_to_move_handle(tab, "up", point(0.0, 80.0))
}

fn expect_key_to_move_handle(tab: BrowserTab, key: Str, pixels: Point) {
  before = middle_of(tab, css("#pith"))
  tab.press_in(css("canvas"), key)
  expect plane.distance(middle_of(tab, css("#pith")), before + pixels) < 0.05
}
