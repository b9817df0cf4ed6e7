// Several people at the table at once.
import test_tabs { BrowserTab, css, wait }
import ./visitor { arrive, middle_of, on_stage }

with test_tabs

fn put_finger(tab: BrowserTab, at: Point, finger: Int) {
  tab.finger_down(css("canvas"), at.x, at.y, finger: finger)
}

fn move_finger(tab: BrowserTab, to: Point, finger: Int) {
  tab.finger_move(css("canvas"), to.x, to.y, finger: finger)
}

test "one visitor's zoom doesn't turn another's resting finger into a push" {
  set_time_limit(10m)
  tab = arrive()
  tab.click("Push")
  put_finger(tab, on_stage(tab, -220.0, 0.0), 1)
  tab.click("Zoom in")
  move_finger(tab, on_stage(tab, -220.0, 1.0), 1)
  expect tab.has_text(css("#story"), "Pale wood in spring")
}
