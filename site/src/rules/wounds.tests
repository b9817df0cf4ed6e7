import ./plane { point }
import ./specimens { Deed, aged, grow_for, wound_count }
import ./tree { Event, Tree }
import ./weather { Rain }

// Grows one ring, and says whether the tree recorded that a wound healed.
fn grows_and_heals(edit grown: Tree, rain: Rain) -> Bool {
  year = grown.age()
  grown.grow(rain)
  grown.events.has(Event { year, happening: :healed })
}

// Grows the tree until its burns have closed.
fn expect_each_to_heal_as_it_closes(edit burned: Tree, rain: Rain) {
  while wound_count(burned.nodes) > 0 {
    expect burned.is_growing()
    open = wound_count(burned.nodes)
    has_healed = grows_and_heals(edit burned, rain)
    expect has_healed == (wound_count(burned.nodes) < open)
  }
}

test "two burns that are side by side each heal in the year when their own lips meet" {
  set_time_limit(2m)
  var burned = aged(1, each(5, 12))
  burned.scorch(point(1.0, 0.0))
  grow_for(edit burned, each(0, 4))
  burned.scorch(plane.heading(each(1.3, 2.0, 3.0)))
  expect wound_count(burned.nodes) == 2
  expect_each_to_heal_as_it_closes(edit burned, 50)
}

test "a scar that's burned again doesn't heal just because part of it is closed off" {
  set_time_limit(2m)
  var burned = aged(1, 30)
  for angle in [0.0, 0.6] { burned.scorch(plane.heading(angle)) }
  grow_for(edit burned, each(10, 15, 20, 25), rain: 100)
  burned.scorch(plane.heading(each(-0.3, -0.1, 0.1)))
  expect_each_to_heal_as_it_closes(edit burned, 100)
}

test "a lone post heals once, in however many places the wood meets it, and whenever it's pulled" (
  seed: u16,
  side: u8,
  age: specimens.Pause,
  pulled_after: specimens.Pause?,
) {
  set_time_limit(5m)
  var fenced = aged(seed, 1 + age)
  fenced.press_post(plane.heading(F64(side)))
  while wound_count(fenced.nodes) > 0 {
    expect fenced.is_growing()
    if pulled_after is some(years) and fenced.age() == 1 + age + 2 * years {
      fenced.pull_post(fenced.posts[0])
    }

    has_healed = grows_and_heals(edit fenced, 60)
    expect has_healed == (wound_count(fenced.nodes) == 0)
  }
}

fn ring_of_twelve(cause: Health, dead: [Int]) -> List<Node> {
  var nodes = edge.circle(post_radius, 12)
  for i in dead { nodes[i].health = cause }
  nodes
}

test "a wound is open while any of it is left, on either side of the list's ends" {
  before = ring_of_twelve(:burned, [11, 0, 2])
  expect not has_closed(before, ring_of_twelve(:burned, [each(11, 0), 2]), [])
  expect has_closed(before, ring_of_twelve(:burned, [each(11, 0, 2)]), [])
}

test "two places that are crushed by one post are one wound" {
  (before, after) = (ring_of_twelve(:crushed, [1, 5]), ring_of_twelve(:crushed, [5]))
  expect not has_closed(before, after, [plane.pith])
  expect has_closed(before, after, [before[1].at * 2.0, before[5].at * 2.0])
}
