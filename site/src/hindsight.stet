// The earlier year that's on show while someone looks back.
import ./rules/tree { Tree }

// `past` is the tree that's on show in place of the present one, and `replayed` is how much of a
// year has gone by since that changed. `choice_count` goes up whenever a year is chosen, even the
// one that's already on show.
pub type Hindsight {
  pub readonly past: Tree? = none,
  pub readonly choice_count: Size = 0,
  replayed: F64 = 0.0,
}

pub fn Hindsight.new() -> Hindsight { Hindsight {} }

pub fn Hindsight.choose(edit self, present: Tree, year: Size) {
  @replayed = 0.0
  @choice_count += 1
  @show(present, year)
}

// It goes a whole ring at a time, since a year's char and posts stand on the outside of its ring.
pub fn Hindsight.replay(edit self, present: Tree, years: F64) {
  @replayed += years
  while @replayed >= 1.0 {
    next_year = @past?.age() else return
    @replayed -= 1.0
    @show(present, next_year)
  }
}

// The newest year is the present, and so is any after it.
fn Hindsight.show(edit self, present: Tree, year: Size) {
  @past = if year < present.age() - 1 { present.at_age(year + 1) } else { none }
}

pub fn Hindsight.end(edit self) { @past = none }
