// The page in windows that have little room.
import test_tabs { BrowserTab, css, wait }
import ./rules/plane { point }
import ./visitor { arrive, middle_of }

with test_tabs

// Whether all of this year's row is in the list, and clear of its heading.
fn shows_row(tab: BrowserTab, year: Int) -> Bool {
  (list, row) = (tab.bounding_box(css("#rows")), tab.bounding_box(css("#row-{year - 1727}")))
  heading = tab.bounding_boxes(css("th"))[0]
  heading.y + heading.height <= row.y + 1.0 and row.y + row.height <= list.y + list.height + 1.0
}

// Drags the rows up by this many pixels, and holds still so that they don't coast.
fn drag_rows(tab: BrowserTab, up: F64) {
  grip = middle_of(tab, "#rows") + point(0.0, 40.0)
  tab.finger_down(css("main"), grip.x, grip.y)
  tab.finger_move(css("main"), grip.x, grip.y - up)
  wait(500ms)
  tab.finger_up()
}

test "on a short phone, the trunk can be seen beside a core, and the list can be read and used" {
  set_time_limit(10m)
  (width, height) = each((375, 553), (320, 550), (568, 320))
  tab = arrive(width: width, height: height)
  tab.click("Pause")
  tab.press_in(css("canvas"), "right")
  wait(4s)
  visitor.look(tab)
  for side in [-50.0, 50.0] {
    expect visitor.is_wood(visitor.color(tab, middle_of(tab, "#pith") + point(side, 8.0)))
  }

  expect not tab.bounding_box(css("#keys")).overlaps(tab.bounding_box(css("#pith")))
  tab.click("Year by year")
  expect [1727, 1728, 1729].all(year => shows_row(tab, year))
  for year in [1750, 1757] {
    for _ in 0..12 {
      if not shows_row(tab, year) { drag_rows(tab, 70.0) }
    }

    expect shows_row(tab, year)
    visitor.tap_at(tab, middle_of(tab, "#row-{year - 1727}"))
    expect visitor.dates(tab)[0] == "{year}"
  }

  visitor.tap_with(tab, "Close", 1)
  expect tab.count(css("#years")) == 0
}
