// The line under the trunk that says what to do next.
import ./exhibit { Exhibit }
import ./hands { Hands }
import ./tools { Tool }

// The style sheet shows `for_keys` while the trunk has the keyboard's focus, and else `for_touch`.
pub data Hint { for_touch: Str, for_keys: Str }

pub fn current(tool: Tool, touching: Hands, shown: Exhibit) -> Hint {
  if obstacle(tool, touching, shown) is some(words) {
    Hint { for_touch: words, for_keys: words }
  } else {
    Hint { for_touch: by_touch(tool), for_keys: by_keys(tool) }
  }
}

// What stops a visitor from doing as the hint would usually say.
fn obstacle(tool: Tool, touching: Hands, shown: Exhibit) -> Str? {
  grown = shown.tree
  if touching.held_posts().any(post => grown.posts.has(post) and grown.has_swallowed(post)) {
    return "The tree has swallowed this post for good"
  }

  if not tool.changes_tree() { return none }
  if shown.is_looking_back() {
    return "Looking back, a touch or an arrow key only returns to the present"
  }

  if grown.is_growing() { return none }
  "This tree grows no more. Pull out a core, or look back at its years"
}

table by_touch(tool: Tool) -> Str {
  :core => "Drag a line from the center to pull out a core"
  :fire => "Touch the bark to scorch that side"
  :lean => "Drag the trunk to push the tree into a lean"
  :post => "Touch beside the trunk to set a post, or drag one away to pull it"
  :look => "Tap or pinch to zoom in, and drag to move"
}

table by_keys(tool: Tool) -> Str {
  :post => "The arrow keys set a post, and with Shift they pull one out"
  else  => "The arrow keys use this tool on each side"
}
