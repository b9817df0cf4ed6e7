import test_tabs { BrowserTab, css, wait }
import ../visitor { arrive }

with test_tabs

fn use_key(tab: BrowserTab, tool: Str, side: Str) {
  tab.click(tool)
  tab.press_in(css("canvas"), side)
}

fn burn_fence_and_push(tab: BrowserTab) {
  use_key(tab, "Scorch", "right")
  use_key(tab, "Fence post", "left")
  use_key(tab, "Push", "up")
}

test "on a phone, three events in one year can all be read" {
  set_time_limit(10m)
  tab = arrive(width: 390, height: 800)
  tab.click("Pause")
  burn_fence_and_push(tab)
  use_key(tab, "Core", "down")
  tab.click("Year by year")
  tab.scroll_by(css("thead"), 0.0, 5000.0)
  expect tab.texts(css("tbody tr")).last() == "1757 4.4 mm Wet Fire, Fence post, Lean"
  expect not tab.overflows_horizontally(css("td"))
}
