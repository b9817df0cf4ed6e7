// Pulling a post back out, as a visitor would.
import test_tabs { BrowserTab, becomes_true, css, wait }
import ./rules/plane { Point, point }
import ./rules/specimens { fenced_in_1757 }
import ./visitor { arrive_at_fence, core_toward, drag, let_pass, move_finger, put_finger }

with test_tabs

// Where the post of 1757 is on the screen in this year.
fn find_post(tab: BrowserTab, year: Int) -> Point {
  grown = fenced_in_1757(year)
  visitor.camera_on(tab, grown).to_screen(grown.posts[0])
}

fn drag_post(tab: BrowserTab, year: Int, pixels: F64) {
  post = find_post(tab, year)
  drag(tab, post, post + point(pixels, 0.0))
}

fn caption(tab: BrowserTab) -> Text { tab.texts(css("#story"))[0] }

const gone = "The post is gone, but the lips must still close over the wood that it crushed."

test "a long drag pulls a post, where a tap or a short one does nothing" {
  set_time_limit(10m)
  tab = arrive_at_fence(1763)
  for pixels in [0.0, 30.0] { drag_post(tab, 1763, pixels) }
  expect caption(tab).starts_with("Nothing grows") and tab.count(css(".mark")) == 1
  drag_post(tab, 1763, 100.0)
  expect caption(tab) == gone
    and tab.count(css(".mark")) == 2
    and tab.count(css(".mark.pulled")) == 1
  expect core_toward(tab, "right") == [
    "1727–1763 · 31 rings · 6 missing",
    "Fence post 1757",
    "Missing 1758–1763",
    "Post pulled 1763",
  ]
  tab.click("Year by year")
  expect tab.texts(css("tbody tr"))[36].ends_with(" Post pulled")
  tab.click("Earlier")
  expect caption(tab).starts_with("Nothing grows")
}

test "the dent then heals six years sooner than the post would have been swallowed" {
  set_time_limit(10m)
  tab = arrive_at_fence(1763)
  is_pulled = each(true, false)
  if is_pulled { drag_post(tab, 1763, 100.0) }
  let_pass(tab, 60)
  expect tab.texts(css(".plaque dd"))
    == ["97", "66 cm", if is_pulled { "70.9 cm²" } else { "71.0 cm²" }]
  expect core_toward(tab, "right").join(", ")
    == if is_pulled {
      "1727–1823 · 79 rings · 18 missing, Fence post 1757, Missing 1758–1775, Post pulled 1763, Healed 1777"
    } else {
      "1727–1823 · 74 rings · 23 missing, Fence post 1757, Missing 1758–1780, Healed 1783"
    }
}

test "a post still comes out when the lips are nearly touching" {
  set_time_limit(10m)
  tab = arrive_at_fence(1781)
  drag_post(tab, 1781, 100.0)
  let_pass(tab, 6)
  expect core_toward(tab, "right") == [
    "1727–1787 · 38 rings · 23 missing",
    "Fence post 1757",
    "Missing 1758–1780",
    "Post pulled 1781",
    "Healed 1783",
  ]
}

test "a swallowed post stays, and the hint says so while it's held" {
  set_time_limit(10m)
  tab = arrive_at_fence(1787)
  (post, usual) = (find_post(tab, 1787), tab.texts(css("#hint, #keys")))
  put_finger(tab, post, 1)
  move_finger(tab, post + point(100.0, 0.0), 1)
  expect tab.texts(css("#hint, #keys")) == ["The tree has swallowed this post for good"]
  tab.finger_up(1)
  expect tab.texts(css("#hint, #keys")) == usual
  tab.press_in(css("canvas"), "shift+right")
  expect core_toward(tab, "right")[1..] == ["Fence post 1757", "Missing 1758–1780", "Healed 1783"]
}

test "two fingers on one post pull just that one" {
  set_time_limit(10m)
  tab = arrive_at_fence(1757)
  tab.press_in(css("canvas"), "left")
  post = find_post(tab, 1757)
  for finger in [1, 2] { put_finger(tab, post, finger) }
  for finger in [1, 2] { move_finger(tab, post + point(100.0, 0.0), finger) }
  for finger in [1, 2] { tab.finger_up(finger) }
  expect caption(tab).starts_with("Nothing grows") and tab.count(css(".mark.pulled")) == 1
}

test "a dead tree keeps its post" {
  set_time_limit(10m)
  tab = arrive_at_fence(1757)
  visitor.burn_all_round(tab)
  tab.click("Fence post")
  drag_post(tab, 1757, 100.0)
  tab.press_in(css("canvas"), "shift+right")
  expect core_toward(tab, "right")[1..] == ["Fire 1757", "Fence post 1757"]
}

test "Shift with an arrow key pulls the post on that side, as the hint says" {
  set_time_limit(10m)
  tab = arrive_at_fence(1757)
  for (key, words) in [
    ("shift+left", "Nothing grows"),
    ("shift+right", gone),
    ("right", "Nothing grows"),
    ("shift+right", gone),
  ] {
    tab.press_in(css("canvas"), key)
    expect caption(tab).starts_with(words)
  }

  expect tab.texts(css("#hint, #keys"))
    == ["The arrow keys set a post, and with Shift they pull one out"]
  expect core_toward(tab, "right")[1..] == ["Fence post 1757", "Post pulled 1757"]
  let_pass(tab, 66)
  expect core_toward(tab, "right") == [
    "1727–1823 · 91 rings · 6 missing",
    "Fence post 1757",
    "Post pulled 1757",
    "Missing 1758–1763",
    "Healed 1766",
  ]
}

fn healings(tab: BrowserTab) -> List<Text> {
  core_toward(tab, "right").filter(label => label.starts_with("Healed"))
}

// Lets any number of years go by, and the camera catch up.
fn play_until(tab: BrowserTab, year: Int) {
  tab.click("Play")
  expect becomes_true(20s, () => visitor.dates(tab) == ["{year}"])
  tab.click("Pause")
  wait(4s)
}

test "two posts beside a dent that has closed each get their own Healed" {
  set_time_limit(10m)
  (has_old_dent, is_pulled, years) = each(
    (true, true, [1766, 1774, 1793][..]),
    (true, false, [1766, 1793, 1794][..]),
    (false, true, [1774, 1792][..]),
  )
  tab = visitor.arrive(width: 1440, height: 900)
  for button in ["Pause", "Fence post"] { tab.click(button) }
  if has_old_dent {
    for key in ["right", "shift+right"] { tab.press_in(css("canvas"), key) }
  }

  play_until(tab, 1766)
  pith = visitor.middle_of(tab, css("#pith"))
  for down in [76.0, -76.0] { visitor.touch(tab, pith + point(400.0, down)) }
  if is_pulled {
    grown = fenced_in_1757(1766, pulled_in: 1757)
    post = grown.place_for_post(point(400.0, 76.0)) else panic("there's no room")
    lower = visitor.camera_on(tab, grown).to_screen(post)
    drag(tab, lower, lower + point(0.0, 100.0))
    expect tab.count(css(".mark.pulled")) == if has_old_dent { 2 } else { 1 }
  }

  play_until(tab, 1774)
  expect caption(tab).starts_with("The lips have met") == is_pulled
  expect tab.count(css(".mark.healed")) == years.count(year => year <= 1774)
  play_until(tab, 1775)
  let_pass(tab, 48)
  expect visitor.dates(tab) == ["1823"] and healings(tab) == years.map(year => "Healed {year}")
}
