import test_tabs { BrowserTab, css, open_tab, wait }
import ../rules/plane { Point }
import ../visitor { arrive, choose_year, dates, on_stage, put_finger, tap_with, use_key }

with test_tabs

fn along_track(tab: BrowserTab, share: F64) -> Point {
  visitor.along(tab.bounding_box(css("#track")), share)
}

fn press_track(tab: BrowserTab, share: F64) {
  at = along_track(tab, share)
  tab.finger_down(css("main"), at.x, at.y, finger: 1)
}

fn slide_to(tab: BrowserTab, share: F64) {
  at = along_track(tab, share)
  tab.finger_move(css("main"), at.x, at.y, finger: 1)
}

test "on any screen, the slider and its buttons take a finger while another is down" {
  set_time_limit(10m)
  tab = arrive()
  use_key(tab, "Core", "down")
  tab.finger_down(css("h1"), 5.0, 5.0, finger: 3)
  for (width, height) in visitor.screens {
    tab.resize(width, height)
    press_track(tab, 0.2)
    expect dates(tab) == ["1733", "Looking back from 1757"]
    slide_to(tab, 0.5)
    tab.finger_up(1)
    for (button, year) in [("Earlier", "1741"), ("Later", "1742"), ("Now", "1757")] {
      tap_with(tab, button, 2)
      expect (width, dates(tab)[0], tab.value("Year")) == (width, year, year)
    }

    expect not tab.overflows_horizontally(css("#date, #timeline, #tray > header"))
  }
}

test "a mouse slides only while its button is down, and past either end gives that end" {
  set_time_limit(10m)
  tab = arrive()
  tab.point_at(css("#track"), 0.0, 10.0)
  expect dates(tab) == ["1757"]
  tab.pointer_down()
  for (x, year) in [(450.0, "1757"), (-100.0, "1727")] {
    tab.point_at(css("#track"), x, -100.0)
    expect dates(tab)[0] == year
  }

  tab.pointer_up()
  tab.point_at(css("#track"), 100.0, 10.0)
  expect dates(tab)[0] == "1727"
}

test "they work by keyboard, and the slider follows the years while it has the focus" {
  set_time_limit(10m)
  tab = arrive()
  tab.press_in("Earlier", "enter")
  expect dates(tab)[0] == "1756" and tab.attribute("Pause", "aria-pressed") == "true"
  tab.press("tab")
  for (key, year) in [("left", "1755"), ("home", "1727"), ("right", "1728"), ("end", "1757")] {
    tab.press(key)
    expect dates(tab)[0] == year
  }

  tab.press("left")
  tap_with(tab, "Play", 1)
  wait(3s)
  expect dates(tab) == ["1759"] and tab.value("Year") == "1759" and tab.is_focused("Year")
  for key in ["left", "left", "tab", "enter"] { tab.press(key) }
  expect dates(tab) == ["1758", "Looking back from 1759"]
  for key in ["tab", "enter"] { tab.press(key) }
  expect dates(tab) == ["1759"] and tab.is_focused("Now")
}

test "Later and Now don't so much as pause the present, but Now pauses a replay" {
  set_time_limit(10m)
  tab = arrive()
  for button in ["Later", "Now"] { tap_with(tab, button, 1) }
  expect tab.attribute("Play", "aria-pressed") == "true"
  choose_year(tab, 1730)
  tab.click("Hurry")
  tab.click("Now")
  wait(2s)
  expect dates(tab) == ["1757"]
}

type Way = now | tool | key | start_over

test "one touch gives anyone the present, though someone else's finger stays on the slider" {
  set_time_limit(10m)
  tab = arrive()
  tab.click("Scorch")
  for way in Way.all {
    press_track(tab, 0.2)
    expect dates(tab).size == 2
    match way {
      :now => tap_with(tab, "Now", 2)
      :tool => {
        put_finger(tab, on_stage(tab, 220.0, 0.0), 2)
        tab.finger_up(2)
      }
      :key => tab.press_in(css("canvas"), "left")
      :start_over => visitor.start_over(tab)
    }

    slide_to(tab, 0.3)
    tab.finger_up(1)
    expect (way, dates(tab).size) == (way, 1) and tab.count(css(".mark")) == 0
  }

  expect tab.attribute("Play", "aria-pressed") == "true"
}

test "the slider's marks stand at the years of the tree's events" {
  set_time_limit(10m)
  tab = visitor.arrive_in_1823()
  choose_year(tab, 1730)
  expect tab.count(css(".mark")) == 5
  for (name, years) in [
    ("fire", [1757][..]),
    ("post", [1769]),
    ("lean", [1787]),
    ("healed", [1780, 1804]),
  ] {
    for i, box in tab.bounding_boxes(css(".mark.{name}")) {
      expect (box.x + box.width / 2.0).is_near(along_track(tab, F64(years[i] - 1727) / 96.0).x, 0.5)
    }

    expect tab.count(css(".mark.{name}")) == years.size
  }
}

test "they all work in a browser that has no GPU" {
  tab = open_tab("/")
  choose_year(tab, 1740)
  for (button, year) in [("Earlier", "1739"), ("Later", "1740"), ("Now", "1756")] {
    tab.click(button)
    expect dates(tab)[0] == year
  }
}

test "the plaque, the tray and the list follow each move of a finger across 300 years" {
  set_time_limit(20m)
  tab = visitor.arrive_in_1823()
  visitor.let_pass(tab, 204)
  use_key(tab, "Core", "left")
  tab.click("Year by year")
  press_track(tab, 1.0)
  for step in reverse 0..23 {
    slide_to(tab, F64(step) / 23.0)
    wait(250ms)
    year = "{1727 + step * 13}"
    expect dates(tab)[0] == year and tab.texts(css("#finding"))[0].starts_with(year)
    expect tab.texts(css("tr[aria-current=true] td"))[0] == year
  }
}
