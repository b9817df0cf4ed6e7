// Telling when a wound has healed.
import ./edge { Node }
import ./plane { Segment }
import ./wounds { is_unhurt }

// Where a lip lands on dead wood, their junction is nearer to that wood than this.
const hairline = 0.001

// A wound has closed when none of it is left on the edge, however near another one may be. This
// goes by the edge alone, so a wound that has closed has no say in it.
pub fn has_closed(before: [Node], after: [Node]) -> Bool {
  claim if is_unhurt(before) { not result }
  claim if is_unhurt(after) and not is_unhurt(before) { result }

  still_dead = after.filter(node => not node.is_living())
  open_wounds(before).any(wound => not still_dead.any(node => is_part_of(wound, node)))
}

// Each wound is an unbroken run of dead nodes.
fn open_wounds(nodes: [Node]) -> List<List<Node>> {
  claim result.is_empty() == is_unhurt(nodes)

  var found = List<List<Node>>()
  for i, node in nodes {
    if node.is_living() { continue }
    if i == 0 or nodes[i - 1].is_living() { found.push([]) }
    found[found.size - 1].push(node)
  }

  // One wound may lie across the ends of the list.
  if found.size > 1 and not nodes[0].is_living() and not nodes[nodes.size - 1].is_living() {
    rest = found.remove(0)
    found[found.size - 1].append(rest)
  }

  found
}

// Dead wood never moves, so what's left of a wound lies along it. But a wound spreads around a
// post, so all the wood that one post crushes belongs together.
fn is_part_of(wound: [Node], dead: Node) -> Bool {
  for i, node in wound {
    along = Segment { from: wound[max(i - 1, 0)].at, to: node.at }
    if along.distance_to(dead.at) < hairline { return true }
  }

  dead.health is :crushed(_) and wound.any(node => node.health == dead.health)
}
