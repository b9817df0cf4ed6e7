// What the arrow keys do to the trunk.
import ./exhibit { Exhibit }
import ./rules/plane { Point, point }
import ./rules/tree
import ./tools { Tool }

pub table side_for(key: Str) -> Point? {
  "ArrowLeft"  => point(-1.0, 0.0)
  "ArrowRight" => point(1.0, 0.0)
  "ArrowUp"    => point(0.0, -1.0)
  "ArrowDown"  => point(0.0, 1.0)
  else         => none
}

pub type Meaning = nothing | return_to_present | pull_post | use_tool

// `may_repeat` is whether a key that's still held down goes on acting. A fresh press always acts.
pub type Keyboard { may_repeat: Bool }

pub fn Keyboard.new(may_repeat: Bool = true) -> Keyboard { Keyboard { may_repeat } }

pub fn Keyboard.let_go(edit self) { @may_repeat = false }

pub fn Keyboard.press(
  edit self,
  tool: Tool,
  is_looking_back: Bool,
  is_repeat: Bool,
  has_shift: Bool,
) -> Meaning {
  if is_repeat and not @may_repeat { return :nothing }
  meant = meaning_of(tool, is_looking_back, has_shift, is_repeat)

  // Only the use of a tool repeats. After a return, the key would wound a tree that the visitor has
  // barely seen. After a pull, it would set a post if Shift came up first.
  @may_repeat = meant == :use_tool
  meant
}

fn meaning_of(tool: Tool, is_looking_back: Bool, has_shift: Bool, is_repeat: Bool) -> Meaning {
  if tool.changes_tree() and is_looking_back { return :return_to_present }
  if tool != :post or not has_shift { return :use_tool }
  if is_repeat { :nothing } else { :pull_post }
}

// A whole gesture at once, on one side of the trunk.
pub fn use_on_side(edit shown: Exhibit, tool: Tool, side: Point) {
  claim tree.keeps_history(old shown.tree, shown.tree)
  claim tree.keeps_posts(old shown.tree, shown.tree)
  claim shown.is_held() == (old shown).is_held()

  shown.make_ready()
  match tool {
    :core => shown.pull_core(side * 100_000.0)
    :fire => shown.scorch(side)
    :lean => shown.push(shown.tree.lean + side * 0.35)
    :post => shown.press_post(side)
    :look => {}
  }
}
