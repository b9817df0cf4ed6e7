import ./rules/plane { point }

test "three visitors can burn, push and fence the tree at the same time" {
  var shown = Exhibit(1, 30), touching = Hands()
  touching.press(edit shown, 1, :post, point(0.0, 200.0))
  touching.press(edit shown, 2, :lean, point(0.0, 50.0))
  touching.press(edit shown, 3, :fire, point(130.0, 0.0))
  touching.slide(edit shown, 1, point(-200.0, 0.0))
  touching.slide(edit shown, 2, point(0.0, -20.0))
  expect shown.tree.posts.is_empty()
  for id in [2, 1, 3] { touching.lift(edit shown, id) }
  expect shown.tree.events.map(event => event.happening) == [:fire, :lean, :post]
  expect shown.tree.posts[0].x < -100.0
  expect shown.tree.lean.x == 0.0 and shown.tree.lean.y < -0.6
}

test "the years wait for a finger, but not for something that's been left on the table" {
  var shown = Exhibit(1, 30), touching = Hands()
  touching.press(edit shown, 1, :post, point(0.0, 200.0))
  for _ in 0..12 { shown.step(0.25) }
  expect shown.tree.age() == 30
  for _ in 0..20 { shown.step(0.25) }
  expect shown.tree.age() > 30
}

test "a canceled touch, a hovering mouse and a flame at the pith all do nothing" {
  var shown = Exhibit(1, 30), touching = Hands()
  touching.press(edit shown, 1, :post, point(0.0, 200.0))
  touching.forget(edit shown, 1)
  touching.slide(edit shown, 1, point(130.0, 0.0))
  touching.lift(edit shown, 1)
  touching.press(edit shown, 2, :fire, point(5.0, 5.0))
  expect shown.tree.events.is_empty()
}

type Gesture = press(Tool) | slide | lift | forget | wait
type FingerId = Int where 1 <= it <= 3
data Touch { gesture: Gesture, id: FingerId, x: i8, y: i8 }

// The proofs are about calls that return, so this looks for one that doesn't.
test "any jumble of fingers and frames leaves the first rings as they were" (touches: [Touch; 40]) {
  set_time_limit(2m)
  first = Exhibit(1, 3)
  var shown = copy first, touching = Hands()
  for Touch { gesture, id, x, y } in touches {
    match gesture {
      :press(tool) => touching.press(edit shown, id, tool, point(F64(x), F64(y)))
      :slide => touching.slide(edit shown, id, point(F64(x), F64(y)))
      :lift => touching.lift(edit shown, id)
      :forget => touching.forget(edit shown, id)
      :wait => for _ in 0..24 { shown.step(0.25) }
    }
  }

  expect shown.tree.rings[..3] == first.tree.rings
}

test "an arrow key that's held down for two seconds lets two years pass" {
  var shown = Exhibit(1, 30)
  for _ in 0..64 {
    use_on_side(edit shown, :lean, point(1.0, 0.0))
    shown.step(1.0 / 32.0)
  }

  expect shown.tree.age() == 32
}
