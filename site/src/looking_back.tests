// Looking back at one eventful tree, as a visitor would.
import test_tabs { BoundingBox, BrowserTab, css, wait }
import ./visitor {
  arrive_in_1823, choose_year, core_toward, dates, let_pass, move_finger, on_stage, put_finger,
  tap_with, use_key,
}

with test_tabs

// A year, its rings, its width, its new wood, and how its caption begins.
const plaques: List<(Int, Text, Text, Text, Text)> = [
  (1780, "54", "39 cm", "45.3 cm²", "The lips have met"),
  (1727, "1", "1 cm", "0.9 cm²", "Pale wood"),
  (1787, "61", "40 cm", "3.8 cm²", "Nothing grows"),
  (1757, "31", "24 cm", "33.4 cm²", "Burned wood"),
  (1756, "30", "23 cm", "27.6 cm²", "Pale wood"),
  (1823, "97", "62 cm", "67.2 cm²", "Pale wood"),
  (1768, "42", "31 cm", "30.0 cm²", "Burned wood"),
  (1769, "43", "32 cm", "41.5 cm²", "Burned wood"),
  (1786, "60", "40 cm", "3.8 cm²", "The lips have met"),
  (1779, "53", "38 cm", "31.1 cm²", "Burned wood"),
]

fn figures(tab: BrowserTab) -> List<Text> { tab.texts(css(".plaque dd")) }

const harmful: List<Text> = ["Push", "Fence post", "Scorch"]

fn hint(tab: BrowserTab) -> Text { tab.texts(css("#hint, #keys")).join("") }

fn expect_no_invitation_to_harm(tab: BrowserTab) {
  for tool in harmful {
    tab.click(tool)
    expect hint(tab).ends_with("Pull out a core, or look back at its years")
    tab.press_in(css("canvas"), "left")
    expect hint(tab).ends_with("Pull out a core, or look back at its years")
  }
}

fn expect_plaques(tab: BrowserTab, present: Int) {
  for (year, rings, width, wood, caption) in plaques {
    choose_year(tab, year)
    expect dates(tab)[0] == "{year}" and figures(tab) == [rings, width, wood]
    expect dates(tab).get(1)
      == if year == present { none } else { some("Looking back from {present}") }
    expect tab.texts(css("#story"))[0].starts_with(caption)
  }
}

const core_of_1763: List<Text> = [
  "1727–1763 · 31 rings · 6 missing",
  "Fire 1757",
  "Missing 1758–1763",
]

test "the plaque is that of whichever year is chosen, and the buttons stop at both ends" {
  set_time_limit(10m)
  tab = arrive_in_1823()
  expect_plaques(tab, 1823)
  for (year, button) in [(1727, "Earlier"), (1823, "Later")] {
    choose_year(tab, year)
    before = tab.screen()
    tap_with(tab, button, 1)
    expect tab.screen() == before
  }
}

// Each label shows its words, clear of all others, and a short line joins them to its mark.
fn expect_labels(tab: BrowserTab, words: [Text]) {
  wait(2s)
  expect tab.texts(css(".flag button")) == words
    and not tab.overflows_horizontally(css(".flag button"))
  boxes = tab.bounding_boxes(css(".flag button"))
  others = tab.bounding_boxes(css(".tick, #tray > header > *"))
  (marks, lines) = (tab.bounding_boxes(css(".flag i")), tab.bounding_boxes(css(".flag polyline")))
  for i, box in boxes {
    expect not boxes[..i].any(other => other.overlaps(box))
      and not others.any(other => other.overlaps(box))
    line = lines[i]
    reach = BoundingBox {
      x: line.x - 1.0,
      y: line.y - 1.0,
      width: line.width + 2.0,
      height: line.height + 2.0,
    }

    expect line.width < 40.0 and reach.overlaps(box) and reach.overlaps(marks[i])
    expect not others.any(other => other.overlaps(reach))
  }
}

fn finding(tab: BrowserTab) -> List<Text> { tab.texts(css("#year, #finding")) }

test "a finger on the core chooses the year of the wood under it, which the tray marks" {
  set_time_limit(10m)
  tab = arrive_in_1823()
  summary = "1727–1823 · 75 rings · 22 missing"
  expect core_toward(tab, "right")[0] == summary and finding(tab) == ["1823", "1823: 3.3 mm"]
  tab.click("Play")
  start = visitor.along_slot(tab, 0.46)
  tab.finger_down(css("main"), start.x, start.y)
  expect finding(tab) == ["1780", "1780: 17.1 mm"]
  expect tab.attribute("Pause", "aria-pressed") == "true"
  marks = tab.bounding_boxes(css("#rod i"))
  expect marks.any(box => box.x < start.x < box.x + box.width)
  expect marks.all(box => (box.x - start.x).abs() < 60.0)
  for (share, year, width) in [(0.43, 1757, "4.7"), (0.004, 1727, "3.4"), (0.95, 1823, "3.3")] {
    at = visitor.along_slot(tab, share)
    tab.finger_move(css("main"), at.x, at.y)
    expect finding(tab) == ["{year}", "{year}: {width} mm"]
    expect dates(tab).size == if year == 1823 { 1 } else { 2 }
  }

  tab.finger_up()
  choose_year(tab, 1763)
  expect finding(tab) == ["1763", "1763: missing"]
  expect visitor.middle_of(tab, css("#rod i")).x
    .is_near(visitor.middle_of(tab, css(".missing i")).x, 1.5)
  expect tab.texts(css("#summary")) == [summary]
}

test "a label or a row chooses its year by a tap or a click, but scrolling chooses nothing" {
  set_time_limit(10m)
  tab = arrive_in_1823()
  summary = core_toward(tab, "right")[0]
  expect_labels(tab, [
    "Fire 1757", "Missing 1758–1779", "Fence post 1769", "Healed 1780", "Drought 1782–1787",
    "Lean 1787", "Healed 1804",
  ])
  tab.click("Year by year")
  for has_company in [false, true] {
    if has_company { tab.finger_down(css("h1"), 5.0, 5.0, finger: 3) }
    tap_with(tab, "Missing 1758–1779", 1)
    expect finding(tab) == ["1758", "1758: missing"]

    // The row stays under the finger, which comes to rest before it lifts.
    grip = visitor.middle_of(tab, css("#rows"))
    tab.finger_down(css("main"), grip.x, grip.y + 60.0)
    for up in [0.0, 60.0] { tab.finger_move(css("main"), grip.x, grip.y - up) }
    wait(1s)
    tab.finger_up()
    tab.scroll_by(css("thead"), 0.0, 200.0)
    expect dates(tab)[0] == "1758"
    tap_with(tab, css("td span", text: "1750"), 1)
    expect finding(tab) == ["1750", "1750: 3.0 mm"]
    expect tab.texts(css("tr[aria-current=true] td"))[0] == "1750"
  }

  tab.finger_up(3)
  for _ in 0..2 { tab.click(css("th button")) }
  expect dates(tab)[0] == "1750"
  tab.click(css("td span", text: "1820"))
  expect dates(tab)[0] == "1820"
  tab.press_in("Fire 1757", "enter")
  expect dates(tab)[0] == "1757" and tab.texts(css("#summary")) == [summary]
}

test "a core that's pulled while looking back is of that year, and stays so" {
  set_time_limit(10m)
  tab = arrive_in_1823()
  choose_year(tab, 1763)
  expect core_toward(tab, "right") == core_of_1763 and dates(tab)[0] == "1763"
  put_finger(tab, on_stage(tab, 400.0, 0.0), 1)
  expect tab.texts(css(".reading"))[0].starts_with("1727–1763")
  tab.cancel_touch()
  expect finding(tab) == ["1763", "1763: missing"] and tab.count(css("#rod i")) == 1
  tab.click("Now")
  expect dates(tab) == ["1823"] and tab.texts(css("#summary, .flag")) == core_of_1763
  expect tab.count(css("#finding, #rod i")) == 0
}

test "no tool changes the tree while an earlier year is on show" {
  set_time_limit(10m)
  tab = arrive_in_1823()
  choose_year(tab, 1763)
  expect hint(tab) == "Drag a line from the center to pull out a core"
  for tool in harmful {
    tab.click(tool)
    expect hint(tab).ends_with("only returns to the present")
  }

  put_finger(tab, on_stage(tab, -280.0, -40.0), 1)
  move_finger(tab, on_stage(tab, -280.0, 40.0), 1)
  tab.finger_up(1)
  expect hint(tab) == "Touch the bark to scorch that side"
  expect dates(tab) == ["1823"] and not core_toward(tab, "left").has("Fire 1823")
  tab.click("Scorch")
  visitor.touch(tab, on_stage(tab, -280.0, 0.0))
  expect core_toward(tab, "left").has("Fire 1823")
  choose_year(tab, 1763)
  expect core_toward(tab, "right") == core_of_1763

  tab.click("Now")
  tab.click("Fence post")
  put_finger(tab, on_stage(tab, 0.0, 250.0), 1)
  tap_with(tab, "Earlier", 2)
  tab.finger_up(1)
  expect dates(tab)[0] == "1822"
  tab.click("Now")
  expect not core_toward(tab, "down").has("Fence post 1823")
}

test "Hurry replays the years, and the tree then grows as though nobody had looked" {
  set_time_limit(10m)
  tab = arrive_in_1823()
  choose_year(tab, 1785)
  tab.type("Rain", "100")
  wait(2s)
  expect visitor.new_wood(tab) == 3.8
  tab.type("Rain", "50")
  choose_year(tab, 1760)
  tab.click("Hurry")
  wait(3s)
  expect tab.has_text(css("#story"), "Burned wood")
  wait(1s)
  expect tab.has_text(css("#story"), "The lips have met")
  wait(6250ms)
  expect dates(tab) == ["1821", "Looking back from 1823"]
  wait(250ms)
  expect dates(tab) == ["1823"]
  wait(2s)
  choose_year(tab, 1829)
  expect figures(tab) == ["103", "66 cm", "53.7 cm²"]
  expect core_toward(tab, "right")[0] == "1727–1829 · 81 rings · 22 missing"
}

test "tidying and Start over return to the present" {
  set_time_limit(10m)
  tab = arrive_in_1823()
  choose_year(tab, 1763)
  wait(149s)
  expect dates(tab) == ["1763", "Looking back from 1823"]
  wait(2s)
  expect dates(tab) == ["1824"]
  choose_year(tab, 1763)
  expect tab.count(css(".mark")) == 5
  visitor.start_over(tab)
  expect dates(tab) == ["1727"] and tab.count(css(".mark")) == 0
}

test "a tree of 300 has the same early years" {
  set_time_limit(20m)
  tab = arrive_in_1823()
  let_pass(tab, 204)
  expect_no_invitation_to_harm(tab)
  expect core_toward(tab, "left")[0] == "1727–2026 · 300 rings"
  expect_labels(tab, [
    "Fire 1757", "Fence post 1769", "Healed 1780", "Drought 1782–1787", "Lean 1787", "Healed 1804",
  ])
  tab.click("Drought 1782–1787")
  expect dates(tab) == ["1782", "Looking back from 2026"]
    and figures(tab) == ["56", "40 cm", "3.7 cm²"]
  expect_plaques(tab, 2026)
}

test "on a phone, a dead tree can be looked back at, and replayed as far as its death" {
  set_time_limit(10m)
  tab = visitor.arrive(width: 390, height: 800)
  tab.click("Pause")
  visitor.burn_all_round(tab)
  expect_no_invitation_to_harm(tab)
  tab.click("Earlier")
  expect hint(tab).ends_with("only returns to the present")
  expect dates(tab)[0] == "1756" and figures(tab) == ["30", "23 cm", "27.6 cm²"]
  tab.click("Play")
  for time in [1s, 10s] {
    wait(time)
    expect dates(tab) == ["1757"] and tab.has_text(css("#story"), "No living edge is left")
  }
}
