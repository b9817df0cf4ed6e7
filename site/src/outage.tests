// The table while it has no GPU, and so no picture of the trunk.
import test_tabs { BrowserTab, css, open_tab, wait }
import ./rules/plane
import ./tools { Tool }
import ./visitor { arrive, bore, middle_of, move_finger, on_stage, put_finger, touch }

with test_tabs

test "a touch or an arrow key on the black screen doesn't burn the tree" {
  set_time_limit(10m)
  tab = arrive()
  tab.click("Pause")
  tab.click("Scorch")
  tab.lose_gpu(missing_for: 20s)
  touch(tab, on_stage(tab, 220.0, 0.0))
  tab.press_in(css("canvas"), "left")
  wait(24s)
  bore(tab)
  expect tab.texts(css("#summary, .flag")) == ["1727–1757 · 31 rings"]
}

test "a post that's let go while the GPU is lost is never set, and doesn't hold the years" {
  set_time_limit(10m)
  tab = arrive()
  tab.click("Pause")
  tab.click("Fence post")
  put_finger(tab, on_stage(tab, -260.0, 0.0), 1)
  tab.lose_gpu(missing_for: 20s)
  tab.finger_up(1)
  wait(24s)
  tab.click("Play")
  wait(2s)
  expect tab.texts(css("#age")) == ["33"]
  bore(tab)
  expect tab.texts(css("#summary, .flag")) == ["1727–1759 · 33 rings"]
}

type Stage = before | during | after

// Each way for a finger to meet an outage: when it lands, and when it lifts.
const stays: List<(Stage, Stage)> = [
  (:before, :during), (:before, :after), (:during, :during), (:during, :after),
]

// The fingers land too near the pith to burn anything, and move only once the picture has gone.
fn use_fingers(tab: BrowserTab, pith: plane.Point, now: Stage) {
  for i, (lands, lifts) in stays {
    side = plane.heading(F64(i) * 1.5)
    if now == lands { put_finger(tab, pith + side * 45.0, i + 1) }
    if now != :before and Int(now) <= Int(lifts) {
      move_finger(tab, pith + side * (100.0 + F64(Int(now)) * 80.0), i + 1)
    }

    if now == lifts { tab.finger_up(i + 1) }
  }
}

// The page's words, and whether it's zoomed out.
fn state_of(tab: BrowserTab) -> (Text, Bool) { (tab.screen(), tab.is_disabled("Zoom out")) }

test "no finger or key that meets an outage does anything, and the next ones do" {
  set_time_limit(10m)
  tab = arrive()
  tab.click("Pause")
  tool = each(Tool.all)
  tab.click(tool.label)
  (pith, untouched) = (middle_of(tab, css("#pith")), state_of(tab))
  use_fingers(tab, pith, :before)
  tab.lose_gpu(missing_for: 1s)
  use_fingers(tab, pith, :during)
  tab.focus(css("canvas"))
  tab.key_down("left")
  wait(3s)
  use_fingers(tab, pith, :after)
  tab.key_repeat("left")
  tab.key_up("left")
  tab.click(tool.label)
  expect state_of(tab) == untouched

  if tool == :lean {
    visitor.drag(tab, on_stage(tab, 100.0, 0.0), on_stage(tab, 220.0, 0.0))
  }

  touch(tab, on_stage(tab, 220.0, 0.0))
  expect state_of(tab) != untouched
}

test "a year can still be chosen by a label, a row, the core or a button, but not left by a tool" {
  set_time_limit(10m)
  tab = arrive()
  visitor.use_key(tab, "Scorch", "right")
  visitor.let_pass(tab, 6)
  bore(tab)
  tab.lose_gpu(missing_for: 60s)
  wait(3s)
  tab.click("Year by year")
  for (target, year) in [
    (css("#rod"), "1741"),
    (css("td span", text: "1729"), "1729"),
    ("Fire 1757", "1757"),
    ("Later", "1758"),
  ] {
    tab.click(target)
    expect visitor.dates(tab) == [year, "Looking back from 1763"]
  }

  touch(tab, on_stage(tab, 220.0, 0.0))
  expect visitor.dates(tab)[0] == "1758"
  tab.click("Now")
  expect visitor.dates(tab) == ["1763"]
}

test "nor does a key do anything in a browser that has no GPU at all" {
  tab = open_tab("/")
  tab.click(each(Tool.all).label)
  untouched = tab.screen()
  tab.press_in(css("canvas"), "left")
  expect tab.screen() == untouched
}

const waiting = "Waiting for the picture…"

test "the page waits for the picture all through an outage, and doesn't blame the browser" {
  set_time_limit(10m)
  tab = arrive()
  expect not tab.is_visible(waiting)
  tab.lose_gpu(missing_for: 20s)
  for _ in 0..20 {
    expect tab.texts(css("#stage")) == [waiting]
    wait(1s)
  }

  wait(3s)
  expect not tab.is_visible(waiting)
    and tab.is_visible("Drag a line from the center to pull out a core")
}

test "a browser that never had a GPU isn't kept waiting" {
  tab = open_tab("/")
  wait(20s)
  expect tab.texts(css("#stage")) == ["This exhibit needs a browser with WebGPU."]
}
