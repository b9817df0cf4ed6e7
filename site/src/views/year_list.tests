import test_tabs { BrowserTab, becomes_true, css }
import ../visitor { arrive, let_pass }

with test_tabs

fn use_key(tab: BrowserTab, tool: Str, side: Str) {
  tab.click(tool)
  tab.press_in(css("canvas"), side)
}

fn burn_fence_and_push(tab: BrowserTab) {
  use_key(tab, "Scorch", "right")
  use_key(tab, "Fence post", "left")
  use_key(tab, "Push", "up")
}

test "on a phone, three events in one year can all be read" {
  set_time_limit(10m)
  tab = arrive(width: 390, height: 800)
  tab.click("Pause")
  burn_fence_and_push(tab)
  use_key(tab, "Core", "down")
  tab.click("Year by year")
  tab.scroll_by(css("thead"), 0.0, 5000.0)
  expect tab.texts(css("tbody tr")).last() == "1757 4.4 mm Wet Fire, Fence post, Lean"
  expect not tab.overflows_horizontally(css(".data-table, td"))
}

test "the longest words of every column can be read in full, on any screen" {
  set_time_limit(10m)
  tab = arrive()
  tab.type("Rain", "0")
  let_pass(tab, 18)
  use_key(tab, "Scorch", "right")
  tab.type("Rain", "100")
  tab.click("Play")
  expect becomes_true(40s, () => tab.has_text(css("#story"), "The lips have met."))
  tab.click("Pause")
  burn_fence_and_push(tab)
  use_key(tab, "Core", "down")
  tab.click("Year by year")
  for (width, height) in visitor.screens {
    tab.resize(width, height)
    tab.scroll_by(css("thead"), 0.0, 5000.0)
    for words in ["under 0.1 mm", "Downpour", "Healed, Fire, Fence post, Lean"] {
      expect tab.texts(css("td")).has(words)
    }

    expect (width, tab.overflows_horizontally(css(".data-table, th, td"))) == (width, false)

    // The last row's events are inside the box that scrolls, and that's inside the window.
    list = tab.bounding_box(css(".data-table"))
    events = tab.bounding_box(css("td span", text: "Healed, Fire, Fence post, Lean"))
    expect list.y <= events.y and events.y + events.height <= list.y + list.height
    expect visitor.is_in_window(list, width, height)
  }
}
