// The table while it has no GPU, and so no picture of the trunk.
import test_tabs { css, wait }
import ./visitor { arrive, bore, on_stage, put_finger, touch }

with test_tabs

test "a touch or an arrow key on the black screen doesn't burn the tree" {
  set_time_limit(10m)
  tab = arrive()
  tab.click("Pause")
  tab.click("Scorch")
  tab.lose_gpu(missing_for: 20s)
  touch(tab, on_stage(tab, 220.0, 0.0))
  tab.press_in(css("canvas"), "left")
  wait(24s)
  bore(tab)
  expect tab.texts(css("#summary, .flag")) == ["1727–1757 · 31 rings"]
}

test "a post that's let go while the GPU is lost is never set, and doesn't hold the years" {
  set_time_limit(10m)
  tab = arrive()
  tab.click("Pause")
  tab.click("Fence post")
  put_finger(tab, on_stage(tab, -260.0, 0.0), 1)
  tab.lose_gpu(missing_for: 20s)
  tab.finger_up(1)
  wait(24s)
  tab.click("Play")
  wait(2s)
  expect tab.texts(css("#age")) == ["33"]
  bore(tab)
  expect tab.texts(css("#summary, .flag")) == ["1727–1759 · 33 rings"]
}
