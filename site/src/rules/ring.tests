import ./specimens

const fair = Season { seed: 1, age: 50, rain: 50, lean: plane.zero }

fn outline(ring: Ring) -> List<Node> {
  ring.grains.map(grain => Node { at: grain.outer, was: grain.inner })
}

test "a ring takes up as much of the face as its wood says" (seed: u16, rain: Rain, angle: u8) {
  nodes = edge.circle(100.0, 150)
  season = Season { seed, age: 50, rain, lean: plane.heading(F64(angle)) * 0.7 }
  ring = Ring(nodes, 150_000, season)
  expect (edge.area(outline(ring)) - edge.area(nodes)).is_near(1500.0, 40.0)
}

test "a dead stretch stays where it is, and the rest takes all the wood" {
  var nodes = edge.circle(100.0, 150)
  for i in 0..30 { nodes[i].health = :burned }
  ring = Ring(nodes, 100_003, fair)
  expect ring.grains[..30].all(grain => grain.wood == 0 and grain.outer == grain.inner)
  expect ring.grains[30..].all(grain => grain.outer.length() > 100.0)
  expect ring.grains[30..].sum(grain => grain.wood) == 100_003
}

test "a drought's ring adds as much to the trunk as the plaque says" {
  var grown = specimens.aged(1, 30)
  before = edge.area(grown.nodes)
  grown.grow(0)
  expect ((edge.area(grown.nodes) - before) * 100.0 / F64(grown.rings[30].wood)).is_near(1.0, 0.03)
}

test "so does the next ring of any seedling, in any weather, if no post is in its way" (
  seed: u16,
  deeds: [specimens.Deed; 6],
) {
  set_time_limit(5m)
  var grown = specimens.aged(seed, 1)
  for deed in deeds {
    deed.act_on(edit grown)
    for _ in 0..deed.years {
      if not grown.is_alive() { return }
      season = Season { seed, age: u16(grown.age()), rain: deed.rain, lean: grown.lean }
      ring = Ring(grown.nodes, grown.wood_for(deed.rain), season)
      covered = edge.area(outline(ring)) - edge.area(grown.nodes)
      part = covered * 100.0 / F64(ring.wood)

      // Wood that runs into other wood takes up less room.
      expect part.is_near(1.0, 0.03) or (part < 1.0 and specimens.crosses_itself(outline(ring)))
      grown.grow(deed.rain)
    }
  }
}
