expect wood_for(0, 50, 100) == 45_000
expect wood_for(260, 50, 100) == 19_000
expect wood_for(260, 0, 100) == 1_900
expect wood_for(260, 100, 100) == 36_100

test "the ends of the dial give just what they say" (seed: u16, age: u8) {
  expect rainfall(0, seed, age) == 0
  expect rainfall(100, seed, age) == 100
}

test "the middle of the dial gives varied years, but no drought or downpour" (seed: u16) {
  years = List.filled_by(300, age => rainfall(50, seed, age))
  expect years.all(rain => spell(rain) is :dry | :fair | :wet)
  expect years.any(rain => spell(rain) == :dry) and years.any(rain => spell(rain) == :wet)
}
