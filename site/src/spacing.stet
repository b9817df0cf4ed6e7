// Spreading things along a line from 0 to 1, in their order, so that none covers another.

// Something that would like its middle to be `at`. The heavier it is, the less it gives way.
pub data Wish { at: F64, width: F64, weight: F64 = 1.0 }

// Neighbors that touch, and so move as one. `start` is where they'd like to begin.
data Huddle { count: Size, width: F64, weight: F64, start: F64 }

// Where each one begins. It's none only if they're too wide in all.
pub fn starts(wishes: [Wish]) -> List<F64>? {
  var room = 1.0
  for wish in wishes { room -= wish.width }
  if room < 0.0 { return none }

  // Each huddle is kept far enough from both ends for all the others to fit.
  var found = List<F64>(), behind = 0.0
  for huddle in huddled(wishes) {
    slack = (huddle.start - behind).clamp(0.0, room)
    for wish in wishes[found.size..found.size + huddle.count] {
      found.push(slack + behind)
      behind += wish.width
    }
  }

  found
}

fn huddled(wishes: [Wish]) -> List<Huddle> {
  var huddles = List<Huddle>()
  for Wish { at, width, weight } in wishes {
    var newest = Huddle { count: 1, width, weight, start: at - width / 2.0 }
    while huddles.last() is some(before) and before.start + before.width > newest.start {
      newest = before.joined(newest)
      _ = huddles.pop()
    }

    huddles.push(newest)
  }

  huddles
}

fn Huddle.joined(self, next: Huddle) -> Huddle {
  weight = @weight + next.weight
  start = (@start * @weight + (next.start - @width) * next.weight) / weight
  Huddle { count: @count + next.count, width: @width + next.width, weight, start }
}

expect starts(List.filled(2, Wish { at: 0.5, width: 0.25 })) == [0.25, 0.5]
expect starts([Wish { at: 0.0, width: 0.25 }, Wish { at: 1.0, width: 0.25 }]) == [0.0, 0.75]
expect starts(List.filled(5, Wish { at: 0.5, width: 0.25 })) is none
