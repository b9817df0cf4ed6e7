// The tree on the table, and the passing of its years.
import ./rules/plane { Point }
import ./rules/tree { Tree }
import ./rules/weather { Rain }

// How long the years wait for a finger that has stopped moving.
const longest_hold = 5.0

pub table Pace | label: Str | years_a_second: F64 {
  paused       | "Pause"    | 0.0
  steady       | "Play"     | 1.0
  fast         | "Hurry"    | 6.0
}

// `ripeness` is how much of the newest ring is showing, from 0 to 1. The ring is already whole in
// the tree, and only its picture grows.
pub type Exhibit {
  pub readonly tree: Tree,
  pub readonly ripeness: F64 = 1.0,
  pub readonly seconds: F64 = 0.0,
  pub rain: Rain = 50,
  pub pace: Pace = :steady,
  held_until: F64 = 0.0,
}

pub fn Exhibit.new(seed: u16, age: Size) -> Exhibit {
  var exhibit = Exhibit { tree: Tree(seed) }
  for _ in 0..age { exhibit.add_ring() }
  exhibit
}

pub fn Exhibit.replant(edit self) { self = Exhibit(@tree.seed +% 37, 1) }

pub fn Exhibit.step(edit self, seconds: F64) {
  @seconds += seconds
  if @seconds < @held_until { return }
  @ripeness += seconds * @pace.years_a_second
  while @ripeness > 1.0 and @tree.is_growing() {
    @add_ring()
    @ripeness -= 1.0
  }

  @ripeness = min(@ripeness, 1.0)
}

fn Exhibit.add_ring(edit self) { @tree.grow(weather.rainfall(@rain, @tree.seed, @tree.age())) }

// The years wait while a visitor is at work, so that one gesture happens in one year. The newest
// ring is shown whole, since that's what the gesture acts on.
pub fn Exhibit.hold_time(edit self) { (@held_until, @ripeness) = (@seconds + longest_hold, 1.0) }

pub fn Exhibit.release_time(edit self) { @held_until = 0.0 }

pub fn Exhibit.scorch(edit self, toward: Point) { @tree.scorch(toward) }
pub fn Exhibit.push(edit self, lean: Point) { @tree.push(lean) }
pub fn Exhibit.press_post(edit self, toward: Point) { @tree.press_post(toward) }
