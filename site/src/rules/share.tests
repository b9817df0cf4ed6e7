fn living(appetite: u32) -> Bid { Bid { is_living: true, appetite } }
fn dead(appetite: u32) -> Bid { Bid { is_living: false, appetite } }

expect among_living(60, [living(1), living(2), living(3)]) == [10, 20, 30]
expect among_living(10, [living(5), living(5), living(5)]) == [3, 3, 4]
expect among_living(0, [living(5), dead(5)]) == [0, 0]

test "the dead get nothing, however much they ask for" {
  expect among_living(7, [living(1), dead(900), living(1)]) == [3, 0, 4]
}

test "wood that nobody asks for is split evenly among the living" {
  expect among_living(9, [living(0), dead(4), living(0)]) == [4, 0, 5]
}

test "a place with no appetite goes without while another is hungry" {
  expect among_living(9, [living(2), living(0), living(2)]) == [4, 0, 5]
}
