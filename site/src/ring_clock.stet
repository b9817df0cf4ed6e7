// When the next ring is due, and how much of the newest one is showing.

// How many seconds the years wait for a finger that has stopped moving.
const longest_hold = 5.0

// `ripeness` is how much of the newest ring is showing, from 0 to 1. The ring is already whole in
// the tree, and only its picture grows. `year_gone` is how much of that ring's year has passed,
// which is less if a touch has shown it early.
pub type RingClock {
  pub readonly ripeness: F64 = 1.0,
  pub readonly year_gone: F64 = 1.0,
  held_until: F64 = 0.0,
}

pub fn RingClock.new() -> RingClock { RingClock {} }

pub fn RingClock.advance(edit self, years: F64) {
  @year_gone += years
  @ripeness = min(@ripeness + years, 1.0)
}

pub fn RingClock.is_ring_due(self) -> Bool { @year_gone > 1.0 }

pub fn RingClock.begin_ring(edit self) {
  @year_gone -= 1.0
  @ripeness = min(@year_gone, 1.0)
}

pub fn RingClock.ripen(edit self) { @ripeness = 1.0 }

pub fn RingClock.hold(edit self, now: F64) { @held_until = now + longest_hold }
pub fn RingClock.release(edit self) { @held_until = 0.0 }
pub fn RingClock.is_held(self, now: F64) -> Bool { now < @held_until }
