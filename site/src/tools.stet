// What a visitor can do to the trunk.

pub table Tool | label: Str {
  core         | "Core"
  fire         | "Scorch"
  lean         | "Push"
  post         | "Fence post"
  look         | "Look closer"
}

pub fn Tool.changes_tree(self) -> Bool { self is :fire | :lean | :post }
