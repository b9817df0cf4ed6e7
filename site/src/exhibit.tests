import ./camera { Area, Camera }
import ./rules/specimens
import ./tidying
import ./tools { Tool }

// One frame as the page runs it, with its tidying.
pub fn run_frame(edit shown: Exhibit) {
  var eye = Camera.framing([], Area { center: plane.zero, size: plane.zero }), tool = Tool.core
  tidying.step_and_tidy(edit shown, edit eye, edit tool, 0.25)
}

fn run(edit shown: Exhibit, seconds: Int) {
  for _ in 0..seconds * 4 { run_frame(edit shown) }
}

test "years pass at the chosen pace" {
  (pace, years) = each((Pace.paused, 0), (Pace.steady, 4), (Pace.fast, 24))
  var shown = Exhibit(1, 10)
  shown.notice_visitor()
  shown.pace = pace
  run(edit shown, 4)
  expect shown.tree.age() == 10 + years
}

test "a new seed is a different tree, in fair weather" {
  var shown = Exhibit(1, 10)
  shown.set_rain(0)
  shown.pace = :paused
  shown.replant()
  expect shown.tree.age() == 1 and shown.tree.seed != 1
  expect shown.dial.setting == 50 and shown.pace == :steady
}

test "left alone, a tree has an eventful life to its end, and then a new one begins" {
  var shown = Exhibit(u16(each(1..10)), 1)
  run(edit shown, 305)
  expect shown.tree.age() == 300

  // The forest does everything but pull a post.
  for happening in tree.Happening.all {
    expect shown.tree.events.any(event => event.happening == happening) == (happening != :pulled)
  }

  expect shown.tree.rings.any(laid => weather.spell(laid.rain) == :drought)
  run(edit shown, 20)
  expect shown.tree.age() < 10
}

test "fate keeps out of it while someone is at the table" {
  var shown = Exhibit(1, 30)
  shown.set_rain(70)
  for _ in 0..10 {
    shown.notice_visitor()
    run(edit shown, 40)
  }

  expect shown.tree.age() == 300 and shown.tree.events.is_empty() and shown.dial.setting == 70
}

test "a deserted table puts its core away and starts the years again" {
  var shown = Exhibit(1, 30)
  shown.notice_visitor()
  shown.pace = :paused
  shown.pull_core(plane.point(50.0, 0.0))
  run(edit shown, 149)
  expect shown.pace == :paused and shown.sample is not none
  run(edit shown, 2)
  expect shown.pace == :steady and shown.sample is none
}

test "a dead tree stays for as long as anyone is there, and then for two and a half minutes" {
  var shown = Exhibit(1, 10)
  for side in specimens.all_round { shown.scorch(side) }
  for _ in 0..3 {
    shown.notice_visitor()
    run(edit shown, 149)
  }

  expect shown.tree.seed == 1 and shown.tree.age() == 10
  run(edit shown, 1)
  expect shown.tree.is_alive() and shown.tree.age() == 1
}

test "earlier years are replayed at the chosen pace, and then the tree grows on" {
  (pace, seconds) = each((Pace.steady, 12), (Pace.fast, 2))
  var shown = Exhibit(1, 30)
  shown.choose_year(17)
  run(edit shown, 3)
  expect shown.pace == :paused and shown.year_on_show() == 17
  shown.pace = pace
  run(edit shown, seconds / 2)
  expect shown.year_on_show() == 23
  run(edit shown, seconds / 2)
  expect not shown.is_looking_back() and shown.tree == Exhibit(1, 30).tree
  run(edit shown, seconds / 2)
  expect shown.tree == Exhibit(1, 36).tree
}

test "the forest leaves the tree and the dial alone through a long replay" {
  // Fate has a turn for a tree of 114.
  var shown = Exhibit(1, 114)
  shown.choose_year(0)
  shown.pace = :steady
  run(edit shown, 112)
  expect shown.year_on_show() == 112
    and shown.tree == Exhibit(1, 114).tree
    and shown.dial.setting == 50
  run(edit shown, 2)
  expect not shown.tree.events.is_empty() or shown.dial.setting != 50
}

test "an earlier year has its own weather and no flames, whatever the present has" {
  var shown = Exhibit(1, 10)
  shown.set_rain(0)
  run(edit shown, 1)
  shown.set_rain(100)
  run(edit shown, 5)
  shown.scorch(plane.point(1.0, 0.0))
  for (year, moisture) in [(9, 0.5), (10, 0.0), (11, 1.0)] {
    shown.choose_year(year)
    expect shown.moisture_on_show() == moisture and shown.embers_on_show().is_empty()
  }

  shown.choose_year(15)
  expect shown.moisture_on_show() == shown.dial.moisture and not shown.embers_on_show().is_empty()
}
