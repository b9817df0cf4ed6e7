import ./edge { Health }
import ./fence_post { post_radius }
import ./plane { Point, distance, point }
import ./specimens { Deed, aged, grow_for, wound_count }
import ./tree { Event, Tree }
import ./weather { Rain }

// Grows one ring, and says whether the tree recorded that a wound healed.
fn grows_and_heals(edit grown: Tree, rain: Rain) -> Bool {
  year = grown.age()
  grown.grow(rain)
  grown.events.has(Event { year, happening: :healed })
}

// Grows the tree until its burns have closed.
fn expect_each_to_heal_as_it_closes(edit burned: Tree, rain: Rain) {
  while wound_count(burned.nodes) > 0 {
    expect burned.is_growing()
    open = wound_count(burned.nodes)
    has_healed = grows_and_heals(edit burned, rain)
    expect has_healed == (wound_count(burned.nodes) < open)
  }
}

test "two burns that are side by side each heal in the year when their own lips meet" {
  set_time_limit(2m)
  var burned = aged(1, each(5, 12))
  burned.scorch(point(1.0, 0.0))
  grow_for(edit burned, each(0, 4))
  burned.scorch(plane.heading(each(1.3, 2.0, 3.0)))
  expect wound_count(burned.nodes) == 2
  expect_each_to_heal_as_it_closes(edit burned, 50)
}

test "a scar that's burned again doesn't heal just because part of it is closed off" {
  set_time_limit(2m)
  var burned = aged(1, 30)
  for angle in [0.0, 0.6] { burned.scorch(plane.heading(angle)) }
  grow_for(edit burned, each(10, 15, 20, 25), rain: 100)
  burned.scorch(plane.heading(each(-0.3, -0.1, 0.1)))
  expect_each_to_heal_as_it_closes(edit burned, 100)
}

test "a lone post heals once, in however many places the wood meets it, and whenever it's pulled" (
  seed: u16,
  side: u8,
  age: specimens.Pause,
  pulled_after: specimens.Pause?,
) {
  set_time_limit(5m)
  var fenced = aged(seed, 1 + age)
  fenced.press_post(plane.heading(F64(side)))
  while wound_count(fenced.nodes) > 0 {
    expect fenced.is_growing()
    if pulled_after is some(years) and fenced.age() == 1 + age + 2 * years {
      fenced.pull_post(fenced.posts[0])
    }

    has_healed = grows_and_heals(edit fenced, 60)
    expect has_healed == (wound_count(fenced.nodes) == 0)
  }
}

// For each run of dead nodes, which of these posts its wood lies nearest to.
fn culprits(nodes: [Node], posts: [Point]) -> List<List<Point>> {
  start = nodes.find_where(node => node.is_living()) else panic("the tree has died")
  var runs: List<List<Point>> = [[]]
  for node in nodes[start..] + nodes[..start] {
    nearest = posts.min_by(post => distance(post, node.at)) else panic("there are no posts")
    if node.is_living() { runs.push([]) } else { runs[runs.size - 1].push(nearest) }
  }

  runs.filter(run => not run.is_empty())
}

// Sets a post at each angle, pulls each after its stay if it has one, and grows the tree until it's
// whole. A run of dead wood has closed when none is left from any post that had a part in it.
fn expect_posts_to_heal(edit fenced: Tree, angles: [F64], stays: [specimens.Pause?], rain: Rain) {
  (first_year, older) = (fenced.age(), fenced.posts.size)
  for angle in angles { fenced.press_post(plane.heading(angle)) }
  posts = copy fenced.posts[older..]
  while wound_count(fenced.nodes) > 0 {
    expect fenced.is_growing()
    for i, post in posts {
      if stays[i] is some(years) and fenced.age() == first_year + years { fenced.pull_post(post) }
    }

    before = culprits(fenced.nodes, posts)
    has_healed = grows_and_heals(edit fenced, rain)
    left = culprits(fenced.nodes, posts).flat_map(run => run)
    expect has_healed == before.any(run => not run.any(post => left.has(post)))
  }
}

test "two posts each heal in their own year, however many wounds have closed beneath them" (
  seed: u16,
  side: u8,
  rounds: [(specimens.Pause?, specimens.Pause?, specimens.Pause?); 2],
  gap: specimens.Pause,
) {
  set_time_limit(10m)
  var fenced = aged(seed, 20)
  angle = F64(side)
  for (first_stay, left_stay, right_stay) in rounds {
    expect_posts_to_heal(edit fenced, [angle], [first_stay], 70)

    // They stand as close as they can to either side of the first, or a little farther off.
    radius = specimens.reach(fenced, plane.heading(angle))
    turn = (post_radius + 2.0 + F64(gap)) / (radius + 20.0)
    expect_posts_to_heal(edit fenced, [angle - turn, angle + turn], [left_stay, right_stay], 70)
  }
}

test "a post that's set in the open dent of another shares its wound" {
  set_time_limit(5m)
  pulled_in = each(1757, 1763)
  var fenced = specimens.fenced_in_1757(pulled_in + each(0, 3, 7), pulled_in: pulled_in)
  expect_posts_to_heal(edit fenced, [each(0.0, 0.02, -0.1)], [each(none, some(2))], 50)
}

fn ring_of_twelve(cause: Health, dead: [Int]) -> List<Node> {
  var nodes = edge.circle(post_radius, 12)
  for i in dead { nodes[i].health = cause }
  nodes
}

test "a wound is open while any of it is left, on either side of the list's ends" {
  before = ring_of_twelve(:burned, [11, 0, 2])
  expect not has_closed(before, ring_of_twelve(:burned, [each(11, 0), 2]))
  expect has_closed(before, ring_of_twelve(:burned, [each(11, 0, 2)]))
}

test "two places that are crushed by one post are one wound" {
  var before = ring_of_twelve(:crushed(plane.pith), [1, 5])
  after = ring_of_twelve(:crushed(plane.pith), [5])
  expect not has_closed(before, after)
  before[1].health = :crushed(before[1].at * 2.0)
  expect has_closed(before, after)
}
