// Putting a deserted table back as a newcomer should find it.
import ./camera { Camera }
import ./exhibit { Exhibit }
import ./rules/tree
import ./solitude { farewell_seconds, tidying_waits }
import ./tools { Tool }

// One frame: the seconds pass, and then the table is tidied if it's deserted.
pub fn step_and_tidy(edit shown: Exhibit, edit eye: Camera, edit tool: Tool, seconds: F64) {
  spec was = old shown

  // A frame takes a tree away only if nobody is at the table, and it had already stopped growing.
  // A step that's as long as the farewell could do both at once, but the page never takes one.
  // Otherwise it keeps every post too, so the forest pulls none.
  claim (tree.keeps_history(was.tree, shown.tree) and tree.keeps_posts(was.tree, shown.tree))
    or (was.solitude.seconds_alone + seconds >= tidying_waits
      and (seconds > farewell_seconds or not was.tree.is_growing()))

  // While anyone looks back, the tree doesn't grow or come nearer to its next ring, and the forest
  // touches neither it nor the dial. A deserted table always returns to the present.
  claim if was.is_looking_back() and not shown.solitude.is_deserted() {
    identical(shown.tree, was.tree)
      and identical(shown.clock.year_gone, was.clock.year_gone)
      and shown.dial.setting == was.dial.setting
      and identical(shown.sample, was.sample)
  }

  claim not (shown.solitude.is_deserted() and shown.is_looking_back())

  shown.step(seconds)
  if shown.solitude.is_deserted() { tidy(edit shown, edit eye, edit tool) }
}

fn tidy(edit shown: Exhibit, edit eye: Camera, edit tool: Tool) {
  shown.pace = :steady
  shown.return_to_present()
  shown.put_core_away()
  if shown.solitude.is_farewell_over() { shown.replant() }
  eye.zoom_by(0.0)

  // A newcomer's first touch mustn't do harm.
  tool = :core
}
