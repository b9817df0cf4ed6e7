// What the forest does to a tree while nobody is at the table, so that there's always something to
// watch, and a history for the next visitor to read.
import math { tau }
import shading
import ./rules/plane { Point }
import ./rules/weather { Rain }

const years_apart = 19
const spell_years = 7

pub type Turn = fire(Point) | gale(Point) | fence(Point) | rain(Rain)

// What happens to the tree that grew from this seed, when it's this old.
pub fn turn(seed: u16, age: Int) -> Turn? {
  if age < years_apart { return none }
  if age % years_apart == spell_years { return :rain(50) }
  if age % years_apart != 0 { return none }

  // Each turn comes from well around the trunk from the last, so that the scars are spread out.
  count = age / years_apart
  side = plane.heading(F64(shading.random(seed)) * tau + F64(count) * 0.8)

  // A fence comes long after the last fire, so that the burn has had time to close.
  match (count + Int(seed)) % 9 {
    0 | 3 => :fire(side)
    4 | 8 => :rain(2)
    5 => :gale(side * 0.85)
    7 => :fence(side)
    1 | 6 => :rain(96)
    else => :gale(side * 0.5)
  }
}
