import test_tabs { css, open_tab, wait }
import ./rules/plane { point }
import ./visitor { arrive, color, colors_along, is_bark, is_cambium, is_wood, look, middle_of }

with test_tabs

test "a browser without WebGPU is told so" {
  expect open_tab("/").is_visible("This exhibit needs a browser with WebGPU.")
}

test "the trunk is drawn, with pale spring wood and dark summer wood" {
  set_time_limit(3m)
  tab = arrive()
  look(tab)
  middle = middle_of(tab, "#stage")
  across = colors_along(tab, middle + point(60.0, 0.0), middle + point(90.0, 0.0), 31)
  expect across.all(is_wood)
  expect across.any(seen => seen.r > 205) and across.any(seen => seen.r < 175)
  expect not is_wood(color(tab, point(middle.x, 3.0)))
}

test "outside the wood there's a green living layer, and then bark" {
  set_time_limit(3m)
  tab = arrive()
  look(tab)
  middle = middle_of(tab, "#stage")
  upward = colors_along(tab, middle - point(0.0, 140.0), middle - point(0.0, 260.0), 121)
  living = upward.find_where(is_cambium) else panic("there's no living layer")
  expect upward[..living - 1].all(is_wood)
  expect upward[living + 3..living + 10].all(is_bark)
}

test "the plaque counts the years, which can be paused, hurried and begun again" {
  set_time_limit(3m)
  tab = arrive()
  expect tab.texts(css("#year, #age")) == ["1757", "31"]
  tab.click("Pause")
  wait(2s)
  expect tab.texts(css("#year, #age")) == ["1757", "31"]
  tab.click("Hurry")
  wait(2s)
  expect tab.texts(css("#year, #age")) == ["1769", "43"]
  tab.click("New seed")
  expect tab.texts(css("#year, #age")) == ["1727", "1"]
  look(tab)
  expect not is_wood(color(tab, middle_of(tab, "#stage") + point(100.0, 0.0)))
}
