fn run(edit shown: Exhibit, seconds: Int) {
  for _ in 0..seconds * 4 { shown.step(0.25) }
}

test "years pass at the chosen pace" {
  (pace, years) = each((Pace.paused, 0), (Pace.steady, 4), (Pace.fast, 24))
  var shown = Exhibit(1, 10)
  shown.pace = pace
  run(edit shown, 4)
  expect shown.tree.age() == 10 + years
}

test "a new seed is a different tree, in fair weather" {
  var shown = Exhibit(1, 10)
  (shown.rain, shown.pace) = (0, :paused)
  shown.replant()
  expect shown.tree.age() == 1 and shown.tree.seed != 1
  expect shown.rain == 50 and shown.pace == :steady
}
