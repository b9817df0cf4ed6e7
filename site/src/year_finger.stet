// The one finger that's sliding through the years, along the slider or the core. It loses its place
// to anyone who chooses after it, so that a finger that rests there can't keep the table in the
// past.

pub type YearFinger { pub readonly id: Int? = none }

pub fn YearFinger.new() -> YearFinger { YearFinger {} }

pub fn YearFinger.take_over(edit self, id: Int) { @id = id }

pub fn YearFinger.let_go(edit self) { @id = none }

// The page reports every pointer that lifts, and most of them are someone else's.
pub fn YearFinger.lift(edit self, id: Int) {
  if @id == id { @let_go() }
}
