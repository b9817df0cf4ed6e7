// The places on the edge that are still alight.
import ./rules/edge { Node }
import ./rules/plane { Point }

pub const ember_seconds = 7.0

// A place on the edge that was burned `age` seconds ago.
pub data Ember { at: Point, outward: Point, seed: u32, age: F64 = 0.0 }

// Sets light to the nodes that a fire has just killed, going by the edge before and after it.
pub fn light(edit embers: List<Ember>, before: [Node], after: [Node]) {
  // An old trunk has many more nodes, but needs no more flames.
  spacing = before.size / 200 + 1
  for i, node in after {
    if i % spacing == 0 and node.health != before[i].health {
      embers.push(Ember { at: node.at, outward: edge.shape_at(before, i).outward, seed: node.seed })
    }
  }
}

pub fn die_down(edit embers: List<Ember>, seconds: F64) {
  for edit ember in embers { ember.age += seconds }
  embers.retain(ember => ember.age < ember_seconds)
}
