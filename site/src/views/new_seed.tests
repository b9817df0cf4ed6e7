import test_tabs { BrowserTab, css, wait }
import ../visitor { arrive, middle_of, on_stage, put_finger, tap_at, tap_with }

with test_tabs

fn is_asking(tab: BrowserTab) -> Bool {
  expect tab.is_visible("Start over") == tab.is_visible("Keep this tree")
  tab.is_visible("Start over")
}

test "only Start over replants, and the question goes when it's answered or after eight seconds" {
  set_time_limit(10m)
  tab = arrive()
  tab.click("Pause")
  spot = middle_of(tab, css("#new-seed"))
  for _ in 0..2 { tap_at(tab, spot) }
  expect is_asking(tab) and tab.texts(css("#age")) == ["31"]
  tap_with(tab, "Keep this tree", 2)
  expect not is_asking(tab) and tab.texts(css("#age")) == ["31"]

  // The earlier questions' time doesn't count against this one.
  wait(4s)
  tap_at(tab, spot)
  wait(7900ms)
  expect is_asking(tab)
  wait(200ms)
  expect not is_asking(tab) and tab.texts(css("#age")) == ["31"]

  put_finger(tab, on_stage(tab, -100.0, 0.0), 1)
  tap_at(tab, spot)
  tap_with(tab, "Start over", 2)
  expect not is_asking(tab) and tab.texts(css("#year, #age")) == ["1727", "1"]

  // It asks about a seedling too.
  tap_at(tab, spot)
  expect is_asking(tab)
}

test "the question can be answered by keyboard, and a held Enter keeps the tree" {
  set_time_limit(10m)
  tab = arrive()
  tab.click("Pause")
  tab.focus("New seed")
  tab.key_down("enter")
  for _ in 0..5 { tab.key_repeat("enter") }
  tab.key_up("enter")
  for key in [some("enter"), some("escape"), none] {
    tab.press_in("New seed", "enter")
    expect tab.is_focused("Keep this tree")
    if key is some(name) { tab.press(name) } else { wait(9s) }
    expect not is_asking(tab) and tab.is_focused("New seed") and tab.texts(css("#age")) == ["31"]
  }

  for key in ["enter", "shift+tab", "enter"] { tab.press(key) }
  expect tab.is_focused("New seed") and tab.texts(css("#age")) == ["1"]
}

test "while the question stands, the years pass, and the trunk, its keys and the controls work" {
  set_time_limit(10m)
  tab = arrive()
  tab.press("tab")
  tap_with(tab, "New seed", 2)
  wait(2s)
  tap_with(tab, "Scorch", 2)
  tab.press("left")
  visitor.bore(tab)
  expect is_asking(tab)
  expect tab.texts(css("#summary, .flag")) == ["1727–1759 · 33 rings", "Fire 1759"]
}

test "Start over puts everything back, except the chosen tool" {
  set_time_limit(10m)
  tab = arrive(width: 1440, height: 900)
  tab.click("Pause")
  tab.type("Rain", "100")
  tab.press_in(css("canvas"), "right")
  for button in ["Year by year", "Zoom in", "Push"] { tab.click(button) }
  expect tab.count(css("#tray, #years")) == 2 and tab.is_enabled("Zoom out")
  visitor.start_over(tab)
  expect visitor.dates(tab) == ["1727"] and tab.value("Rain") == "50"
  expect tab.count(css("#tray, #years")) == 0 and tab.is_disabled("Zoom out")
  for button in ["Play", "Push"] { expect tab.attribute(button, "aria-pressed") == "true" }
}
