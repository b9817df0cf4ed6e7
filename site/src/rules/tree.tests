import random
import ./plane { point }
import ./specimens { Deed, aged, crosses_itself, fenced_in_1757, grow_for, reach }

test "a tree gets one ring a year until its life is over" {
  var grown = aged(1, 299)
  expect grown.age() == 299 and grown.is_growing()
  grow_for(edit grown, 5)
  expect grown.age() == 300 and not grown.is_growing()
  expect 650.0 < edge.radius(grown.nodes) < 800.0
}

test "rain makes wide rings, and drought narrow ones" {
  var wet = aged(1, 20), dry = aged(1, 20)
  before = edge.radius(wet.nodes)
  grow_for(edit wet, 5, rain: 100)
  grow_for(edit dry, 5, rain: 0)
  expect 30.0 < edge.radius(wet.nodes) - before < 38.0
  expect 1.5 < edge.radius(dry.nodes) - before < 2.0
}

test "a leaning tree thickens on its lower side, and rights itself" {
  var leaning = aged(1, 20)
  leaning.push(point(0.0, 3.0))
  expect leaning.lean == point(0.0, 1.0)
  grow_for(edit leaning, 30)
  expect reach(leaning, point(0.0, 1.0)) > reach(leaning, point(0.0, -1.0)) + 80.0
  expect 0.4 < leaning.lean.y < 0.5
}

test "fire kills the side that it's held to, and no other" {
  var burned = aged(1, 30)
  burned.scorch(point(0.0, -500.0))
  burned.scorch(point(10.0, -500.0))
  dead = burned.nodes.filter(node => not node.is_living())
  expect dead.size > 10 and dead.all(node => node.at.y < -2.0 * node.at.x.abs())
  expect burned.scars.size == dead.size - 1
  expect burned.events == [Event { year: 29, happening: :fire }]
}

test "a fire scar stays open for years, while lips curl over it and then meet" {
  var burned = aged(u16(each(1..6)), 30)
  burned.scorch(point(1.0, 0.0))
  grow_for(edit burned, 10)
  expect specimens.wound_count(burned.nodes) == 1

  // Under a curl, the edge faces back toward the pith.
  shapes = edge.shapes(burned.nodes)
  expect List
    .filled_by(shapes.size, i => shapes[i].outward.dot(burned.nodes[i].at))
    .any(facing => facing < 0.0)

  grow_for(edit burned, 40)
  expect burned.nodes.all(node => node.is_living())
  expect burned.events.map(event => event.happening) == [:fire, :healed]
}

test "a tree that's burned all the way round dies" {
  var burned = aged(1, 30)
  for side in specimens.all_round { burned.scorch(side) }
  grow_for(edit burned, 3)
  expect not burned.is_alive() and burned.age() == 30
}

test "a post rests against the wood, and a second can't stand in the same place" {
  var fenced = aged(1, 30)
  fenced.press_post(point(-1.0, 0.0))
  fenced.press_post(point(-1.0, 0.1))
  expect fenced.posts.size == 1 and fenced.posts[0].x < -100.0 and fenced.posts[0].y == 0.0
  sides = specimens.stretches(fenced.nodes)
  gap = sides.map(side => specimens.distance_to(side, fenced.posts[0])).min() else 0.0
  expect gap.is_near(fence_post.post_radius, 0.001)
  expect specimens.wound_count(fenced.nodes) == 1
}

test "a second post is refused where it would overlap the first, and taken just beside it" {
  var fenced = aged(1, 30)
  for down in [0.0, 0.3] { fenced.press_post(point(-1.0, down)) }
  expect fenced.posts.size == 1
  fenced.press_post(point(-1.0, 0.45))
  expect fenced.posts.size == 2
  expect plane.distance(fenced.posts[0], fenced.posts[1]).is_near(61.0, 0.5)
}

test "the trunk grows around a post, and swallows it" {
  var fenced = aged(u16(each(1..4)), each(1, 30, 150))
  fenced.press_post(point(-1.0, 0.4))
  grow_for(edit fenced, 100)
  expect fenced.nodes.all(node => node.is_living())
  expect fenced.events.map(event => event.happening) == [:post, :healed]
  expect specimens.encloses(fenced.nodes.map(node => node.at), fenced.posts[0])
}

fn touches_a_post(grown: Tree, at: Point) -> Bool {
  grown.posts.any(post => plane.distance(post, at) < fence_post.post_radius + 0.001)
}

test "wood that grows up against a post dies there, so the rest of the ring keeps its area" {
  var fenced = aged(1, 30)
  fenced.press_post(point(1.0, 0.0))
  for year in 30..90 {
    before = edge.area(fenced.nodes)
    fenced.grow(50)
    expect not fenced.nodes.any(node => node.is_living() and touches_a_post(fenced, node.at))
    expect (edge.area(fenced.nodes) - before) * 100.0 >= F64(fenced.rings[year].wood) * 0.97
  }

  expect fenced.events.map(event => (1727 + event.year, event.happening))
    == [(1756, :post), (1783, :healed)]
}

// Grows one ring, and checks the shape of what comes of it.
fn grow_soundly(edit grown: Tree, rain: Rain) {
  if not grown.is_growing() { return }
  before = copy grown.nodes
  (area, dead) = (edge.area(before), before.filter(node => not node.is_living()))
  grown.grow(rain)
  expect not crosses_itself(grown.nodes)
  expect edge.area(grown.nodes) > area * 0.99
  expect grown.nodes.size < 4000
  for node in grown.nodes {
    expect not node.is_living() or not dead.any(corpse => corpse.at == node.at)
  }

  specimens.expect_no_dead_wood_uncovered(before, grown.nodes)
  for grain in grown.rings[grown.age() - 1].grains {
    expect plane.distance(grain.inner, grain.outer) < 45.0
    expect grown.posts.all(post => plane.distance(post, grain.outer) > fence_post.post_radius - 2.0)

    // This goes by the ring, since respacing may put a new node on a post, to die there next year.
    if touches_a_post(grown, grain.outer) {
      expect not grown.nodes.any(node => node.at == grain.outer and node.is_living())
    }
  }
}

fn suffer(edit grown: Tree, deed: Deed) {
  deed.act_on(edit grown)
  for _ in 0..deed.years { grow_soundly(edit grown, deed.rain) }
}

test "whatever visitors do, the edge stays one loop, grows outward and keeps out of posts" (
  seed: u16,
  deeds: [Deed; 12],
) {
  set_time_limit(5m)
  var grown = aged(seed, 1)
  for deed in deeds { suffer(edit grown, deed) }
}

// These aim exactly at a seedling's nodes, so they make the ties that random sides never do.
test "the edge stays sound whichever two things the arrow keys do to a seedling" {
  var seedling = aged(1, 1)
  rain = each(0, 100)
  for years in [each(0, 2), 10] {
    act = each(specimens.Act.all)
    act.apply(edit seedling, each(specimens.arrows))
    for _ in 0..years { grow_soundly(edit seedling, rain) }
  }
}

test "a seedling that's fenced, pushed and burned through a drought stays sound" {
  var seedling = aged(0, 1)
  seedling.press_post(point(1.0, 0.0))
  seedling.push(point(1.0, 0.0))
  for rain in [20, 0] { grow_soundly(edit seedling, rain) }
  seedling.push(plane.heading(0.4))
  for rain in [0, 0] { grow_soundly(edit seedling, rain) }
  seedling.push(plane.heading(0.4))
  grow_soundly(edit seedling, 1)
  seedling.scorch(point(1.0, 0.0))
  grow_soundly(edit seedling, 35)
}

test "an old tree has time to close a fire scar too" {
  var burned = aged(1, 210)
  burned.scorch(point(0.0, 1.0))
  grow_for(edit burned, 90)
  expect burned.events.map(event => event.happening) == [:fire, :healed]
}

test "a tree that's tormented all its life stays sound, whether or not its posts are pulled" {
  set_time_limit(10m)
  (seed, act_count) = (each(0..12), each(3, 4))
  var dice = random.new(seed), grown = aged(u16(seed), 10)
  while grown.is_growing() {
    deed = Deed {
      act: specimens.Act.all[dice.below(act_count)],
      side: u8(dice.below(256)),
      years: dice.below(9),
      rain: dice.below(101),
    }

    suffer(edit grown, deed)
  }
}

// These lives needn't tangle as they once did. mending.tests has the very edges that they made.
test "a sapling that's burned six times stays sound" {
  var grown = aged(31788, 1)
  deeds: List<(specimens.Act, u8, Int, Int)> = [
    (:scorch, 164, 2, 41), (:scorch, 108, 0, 0), (:push, 248, 8, 51), (:scorch, 227, 7, 0),
    (:scorch, 16, 1, 18), (:push, 0, 0, 0), (:press_post, 178, 6, 60), (:scorch, 119, 7, 16),
    (:scorch, 172, 1, 37),
  ]
  for (act, side, years, rain) in deeds { suffer(edit grown, Deed { act, side, years, rain }) }
}

test "so do saplings that are burned beside a post" {
  var grown = aged(41280, 1)
  suffer(edit grown, Deed { act: :scorch, side: 131, years: 3, rain: 72 })
  suffer(edit grown, Deed { act: :scorch, side: 202, years: 2, rain: 61 })
  suffer(edit grown, Deed { act: :press_post, side: 248, years: 7, rain: 3 })
  suffer(edit grown, Deed { act: :push, side: 92, years: 4, rain: 96 })

  grown = aged(3, 1)
  suffer(edit grown, Deed { act: :press_post, side: 214, years: 8, rain: 99 })
  suffer(edit grown, Deed { act: :scorch, side: 128, years: 7, rain: 98 })
  suffer(edit grown, Deed { act: :press_post, side: 128, years: 2, rain: 98 })
}

test "so does one that's pushed and burned between droughts" {
  var grown = aged(4, 1)
  suffer(edit grown, Deed { act: :push, side: 131, years: 5, rain: 0 })
  suffer(edit grown, Deed { act: :push, side: 82, years: 2, rain: 76 })
  suffer(edit grown, Deed { act: :scorch, side: 27, years: 5, rain: 2 })
  suffer(edit grown, Deed { act: :scorch, side: 88, years: 2, rain: 89 })
  suffer(edit grown, Deed { act: :scorch, side: 80, years: 5, rain: 3 })
}

test "a sapling that's pushed in a downpour isn't torn on its lower side" {
  var leaning = aged(18, 10)
  leaning.push(point(1.0, 0.0))
  grow_for(edit leaning, 24, rain: 100)
  expect leaning.scars.size == 0
}

// Years of one weather, with the tree pushed as far as it goes toward one side.
data Gale { side: u8, years: specimens.Pause, dryness: Rain }

test "in any rain and any lean, a tree that's never wounded has clear wood" (
  seed: u16,
  gales: [Gale; 6],
) {
  set_time_limit(5m)
  var grown = aged(seed, 1)
  for Gale { side, years, dryness } in gales {
    grown.push(plane.heading(F64(side)))
    grow_for(edit grown, years, rain: 100 - dryness)
  }

  // Droughts and changing leans can leave about five lobes, which trap bark if they meet.
  expect grown.scars.size <= 5
}

test "with one lean and no drought, it has no seam at all" (
  seed: u16,
  age: specimens.Pause,
  side: u8,
) {
  set_time_limit(5m)
  for rain in [20, 70, 100] {
    var grown = aged(seed, 1 + 3 * age)
    grown.push(plane.heading(F64(side)))
    grow_for(edit grown, 20, rain: rain)
    expect grown.scars.size == 0
  }
}

test "nor has a stunted seedling whose next ring is wider than itself" {
  var stunted = aged(19, 1)
  for (years, rain) in [(6, 2), (1, 100)] {
    stunted.push(point(1.0, 0.0))
    grow_for(edit stunted, years, rain: rain)
  }

  expect stunted.scars.size == 0
}

test "a tree can be had as it stood at the end of any year, whatever has happened since" (
  seed: u16,
  deeds: [Deed; 8],
) {
  set_time_limit(5m)
  var grown = aged(seed, 1), kept = List<Tree>()
  for deed in deeds {
    deed.act_on(edit grown)
    for _ in 0..deed.years {
      if grown.is_growing() { kept.push(grown) }
      grown.grow(deed.rain)
    }
  }

  for then in kept { expect grown.at_age(then.age()) == then }
}

test "the year before the lips meet has no seam from their meeting" {
  var burned = aged(1, 30)
  burned.scorch(point(1.0, 0.0))
  var before = copy burned
  while burned.scars.all(scar => scar.is_char) {
    before = copy burned
    burned.grow(50)
  }

  expect burned.scars.last()?.year == before.age() - 1
  expect burned.at_age(before.age()).scars == before.scars
}

// Any change in how a tree grows would show in these, since each ring is laid on the last.
fn fingerprint(grown: Tree) -> Text {
  healings = grown.events.filter(event => event.happening == :healed).map(event => "{event.year}")
  wood = grown.rings.sum(laid => laid.wood)
  "{wood} {edge.area(grown.nodes).to_fixed(3)} {grown.nodes.size} {grown.scars.size}: {healings.join(" ")}"
}

// The figures were taken before a post could be pulled.
test "a tree whose posts are left alone grows as it always has" {
  set_time_limit(5m)
  found = List.filled_by(4, seed => {
    var dice = random.new(seed), grown = aged(u16(seed), 1 + 10 * seed)
    for act in [specimens.Act.press_post, :press_post, :push, :press_post, :scorch, :press_post] {
      act.apply(edit grown, plane.heading(F64(dice.below(30)) * 0.1))
      grow_for(edit grown, dice.below(30), rain: dice.below(101))
    }

    grow_for(edit grown, 40)
    fingerprint(grown)
  })

  expect found == [
    "54239083 550629.863 466 37: 39 110 116 123",
    "73546289 743596.818 629 35: 51 55 74 139",
    "77830023 786455.160 563 44: 70 82 108 149",
    "89133268 901969.554 599 37: 66 72 100 152 171",
  ]
}

const right = point(1.0, 0.0)

test "a post comes out until the lips meet round it, even when they overlap" {
  year = each(1757, 1763, 1781, 1782, 1783, 1787)
  (left_in, pulled) = (fenced_in_1757(year), fenced_in_1757(year, pulled_in: year))
  if year >= 1783 {
    expect pulled == left_in
  } else {
    expect pulled.posts.is_empty() and pulled.holes == left_in.posts
    expect pulled.nodes == left_in.nodes and pulled.rings == left_in.rings
    expect pulled.events == left_in.events + [Event { year: year - 1727, happening: :pulled }]
  }
}

test "a pulled post holds back no wood, so its dent heals sooner" {
  pulled = fenced_in_1757(1823, pulled_in: 1763)
  expect pulled.events.map(event => (1727 + event.year, event.happening))
    == [(1757, :post), (1763, :pulled), (1777, :healed)]
  center = pulled.holes[0]
  expect pulled.rings.any(
    laid => laid.grains.any(grain => plane.distance(grain.outer, center) < 5.0)
  )
  expect pulled.at_age(36).posts == [center] and pulled.at_age(37).posts.is_empty()
}

test "another post can take a pulled one's place, and a year has each event once" {
  var grown = fenced_in_1757(1757, pulled_in: 1757)
  grown.press_post(right)
  expect grown.posts == grown.holes
  grown.pull_post(grown.holes[0])
  expect grown.posts.is_empty() and grown.events.map(event => event.happening) == [:post, :pulled]
}

test "a dead or finished tree keeps a post that it hasn't swallowed" {
  var grown = aged(1, each(30, 299))
  grown.press_post(right)
  if grown.age() == 299 {
    grown.grow(50)
  } else {
    for side in specimens.all_round { grown.scorch(side) }
  }

  before = copy grown
  grown.pull_post(before.posts[0])
  expect grown == before and not grown.has_swallowed(grown.posts[0])
}

test "a line from the pith finds the outermost post that it goes through, on its own side" {
  var grown = fenced_in_1757(1800)
  for side in [right, plane.heading(0.4), right * -1.0] { grown.press_post(side) }
  expect grown.posts.size == 4
  expect grown.post_toward(right) == grown.posts[1]
    and grown.post_toward(right * -1.0) == grown.posts[3]
  expect grown.post_toward(point(0.0, 1.0)) is none
  grown.pull_post(grown.posts[1])
  expect grown.post_toward(right) == grown.posts[0]
}

test "a post comes out exactly while it's outside the edge, and once inside it stays there" (
  seed: u16,
  deeds: [Deed; 10],
) {
  set_time_limit(5m)
  var grown = aged(seed, 1), swallowed = List<Point>()
  for deed in deeds {
    Deed { ..deed, act: :press_post, side: deed.side / 2 }.act_on(edit grown)
    deed.act_on(edit grown)
    for _ in 0..deed.years {
      grown.grow(deed.rain)
      outline = grown.nodes.map(node => node.at)
      inside = grown.posts.filter(post => specimens.encloses(outline, post))
      expect swallowed.all(post => inside.has(post))
      swallowed = inside
    }

    var stripped = copy grown
    for post in grown.posts { stripped.pull_post(post) }
    expect stripped.posts == if grown.is_growing() { swallowed } else { grown.posts }
  }
}
