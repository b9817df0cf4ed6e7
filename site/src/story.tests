import ./rules/plane { point }
import ./rules/specimens { aged, grow_for }

test "the story follows what happens to the tree" {
  var grown = aged(1, 30)
  expect chapter(grown) == :thriving
  grown.grow(100)
  expect chapter(grown) == :downpour
  grown.push(point(1.0, 0.0))
  expect chapter(grown) == :leaning
  grown.grow(0)
  expect chapter(grown) == :drought
  grown.scorch(point(1.0, 0.0))
  expect chapter(grown) == :burned
  while chapter(grown) == :burned { grown.grow(50) }
  expect chapter(grown) == :healed
  grown.press_post(point(-1.0, 0.0))
  expect chapter(grown) == :crushed
  grow_for(edit grown, 300)
  expect chapter(grown) == :full_grown and calendar_year(grown.age() - 1) == 2026
}

test "sizes are given in centimeters" {
  // A seedling has 16 mm of edge, and a fair year gives it 4.5 mm of wood along that.
  expect newest_wood(aged(1, 1)) == "0.7 cm²"
  expect width(aged(1, 1)) == "1 cm"
}

expect millimeters(0.02) == "under 0.1 mm"
expect millimeters(3.26) == "3.3 mm"

test "the lips are said to have met when one of two burns closes, and then the other is told of" {
  var grown = aged(1, 5)
  for angle in [0.0, 1.3, 1.9] { grown.scorch(plane.heading(angle)) }
  while specimens.wound_count(grown.nodes) == 2 {
    expect chapter(grown) == :burned
    grown.grow(50)
  }

  expect specimens.wound_count(grown.nodes) == 1 and chapter(grown) == :healed
  grow_for(edit grown, 7, rain: 0)
  expect chapter(grown) == :burned
}

test "the post is said to be gone once every post is pulled or swallowed, until the lips meet" {
  var grown = specimens.fenced_in_1757(1800)
  for side in [point(-1.0, 0.0), point(0.0, 1.0)] { grown.press_post(side) }
  for expected in [Chapter.crushed, :freed] {
    grown.pull_post(grown.posts[1])
    expect chapter(grown) == expected
  }

  expect grown.posts.size == 1
  while chapter(grown) == :freed { grown.grow(50) }
  expect chapter(grown) == :healed
}
