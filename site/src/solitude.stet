// How long the table has been left alone, and what's due because of that.

// After this many seconds with no visitor, fate takes over the tree. Later still, the table is
// deserted, and is tidied for the next person.
const fate_waits = 45.0
pub const tidying_waits = 150.0

// How long a finished tree is left on show, at the least.
pub const farewell_seconds = 20.0

// `seconds_finished` is how long ago the tree died, or came to the end of its life.
pub type Solitude { pub readonly seconds_alone: F64, pub readonly seconds_finished: F64 = 0.0 }

// Nobody has come to a table that has just been switched on, so it starts out deserted. That has
// fate at work from the first frame, and gives a passerby something to watch.
pub fn Solitude.new() -> Solitude { Solitude { seconds_alone: tidying_waits } }

// A new tree doesn't mean that anyone has come or gone.
pub fn Solitude.for_new_tree(self) -> Solitude { Solitude { seconds_alone: @seconds_alone } }

pub fn Solitude.notice_visitor(edit self) { @seconds_alone = 0.0 }

pub fn Solitude.advance(edit self, seconds: F64, is_tree_growing: Bool) {
  @seconds_alone += seconds
  if not is_tree_growing { @seconds_finished += seconds }
}

pub fn Solitude.is_left_to_fate(self) -> Bool { @seconds_alone >= fate_waits }
pub fn Solitude.is_deserted(self) -> Bool { @seconds_alone >= tidying_waits }
pub fn Solitude.is_farewell_over(self) -> Bool { @seconds_finished > farewell_seconds }
