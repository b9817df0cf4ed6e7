// The tree on the table, and the passing of its years.
import ./rules/tree { Tree }
import ./rules/weather { Rain }

pub table Pace | label: Str | years_a_second: F64 {
  paused       | "Pause"    | 0.0
  steady       | "Play"     | 1.0
  fast         | "Hurry"    | 6.0
}

// `ripeness` is how much of the newest ring is showing, from 0 to 1. The ring is already whole in
// the tree, and only its picture grows.
pub type Exhibit {
  pub readonly tree: Tree,
  pub readonly ripeness: F64 = 1.0,
  pub readonly seconds: F64 = 0.0,
  pub rain: Rain = 50,
  pub pace: Pace = :steady,
}

pub fn Exhibit.new(seed: u16, age: Size) -> Exhibit {
  var exhibit = Exhibit { tree: Tree(seed) }
  for _ in 0..age { exhibit.add_ring() }
  exhibit
}

pub fn Exhibit.replant(edit self) { self = Exhibit(@tree.seed +% 37, 1) }

pub fn Exhibit.step(edit self, seconds: F64) {
  @seconds += seconds
  @ripeness += seconds * @pace.years_a_second
  while @ripeness > 1.0 and @tree.is_growing() {
    @add_ring()
    @ripeness -= 1.0
  }

  @ripeness = min(@ripeness, 1.0)
}

fn Exhibit.add_ring(edit self) { @tree.grow(weather.rainfall(@rain, @tree.seed, @tree.age())) }
