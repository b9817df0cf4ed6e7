// The words that go with the tree.
import ./rules/core { Core, Year }
import ./rules/edge
import ./rules/tree { Tree }
import ./rules/weather
import ./rules/wounds

// A tree that lives its whole life lays its last ring in 2026.
const sprouting_year = 1727

// A plain `year` is always a ring's number, counted from 0. The year that a visitor reads is always
// called a `calendar_year`.
pub fn calendar_year(year: Int) -> Int { sprouting_year + year }

pub fn width(grown: Tree) -> Text { "{(edge.radius(grown.nodes) / 5.0).to_fixed(0)} cm" }

pub fn newest_wood(grown: Tree) -> Text {
  units = grown.rings.last()?.wood else 0
  "{(F64(units) / weather.units_per_square_mm / 100.0).to_fixed(1)} cm²"
}

// A ring that's there at all is never given as 0.0 mm.
pub fn millimeters(length: F64) -> Text {
  if length < 0.1 { "under 0.1 mm" } else { "{length.to_fixed(1)} mm" }
}

// Part of a ring mustn't pass for a narrow one.
pub fn ring_width(taken: Core, year: Year) -> Text {
  length = millimeters(taken.width_of(year.number))
  if year.is_cut { "{length} (cut)" } else { length }
}

// What a core has of one year, if it lists that year.
pub fn finding(taken: Core, year: Int) -> Text? {
  listed = try taken.years.get(year)
  "{calendar_year(year)}: {if listed.is_missing { "missing" } else { ring_width(taken, listed) }}"
}

pub fn year_span(first: Int, last: Int) -> Text {
  if first == last {
    "{calendar_year(first)}"
  } else {
    "{calendar_year(first)}–{calendar_year(last)}"
  }
}

pub fn summary(taken: Core) -> Text {
  // It counts a ring for each year that the core has wood of, and the rest as missing.
  spec crossed = taken.years.count(year => taken.pieces.any(piece => piece.year == year.number))
  spec listed = taken.years.size
  spec rings = crossed.with_noun("ring", "rings")
  claim if listed > 0 and crossed == listed { result == "{year_span(0, listed - 1)} · {rings}" }
  claim if crossed < listed {
    result == "{year_span(0, listed - 1)} · {rings} · {listed - crossed} missing"
  }

  if taken.years.is_empty() { return "Drag outward" }
  missing = taken.missing_years().size
  counted = "{year_span(0, taken.years.size - 1)} · {(taken.years.size - missing).with_noun("ring", "rings")}"
  if missing == 0 { counted } else { "{counted} · {missing} missing" }
}

pub table Chapter | caption: Str {
  dead            | "No living edge is left, so the tree has died. Its rings still tell its story."
  full_grown      | "Three centuries, all written down. Take a core and read them."
  healed          | "The lips have met. The wound is sealed inside for good."
  burned          | "Burned wood can’t grow. Watch the living edge curl over it from both sides."
  crushed         | "Nothing grows where the post presses, so the trunk flows around it."
  freed           | "The post is gone, but the lips must still close over the wood that it crushed."
  drought         | "There’s too little wood to go around. Some sides may get no ring at all."
  leaning         | "A pine props itself up with thick, red wood on its lower side."
  downpour        | "With water to spare, the tree lays down wide, pale rings."
  thriving        | "Pale wood in spring, dark wood in summer. Only the thin green edge grows."
}

// The most striking thing about the tree just now.
pub fn chapter(grown: Tree) -> Chapter {
  claim if result == :healed { grown.events.last()?.happening == :healed }
  claim if result is :burned | :crushed | :freed { not wounds.is_unhurt(grown.nodes) }
  claim if result is :crushed | :freed {
    (result == :freed) == every post in grown.posts { grown.has_swallowed(post) }
  }

  claim if result is :drought | :leaning | :downpour | :thriving { wounds.is_unhurt(grown.nodes) }

  if not grown.is_alive() { return :dead }
  if not grown.is_growing() { return :full_grown }
  if grown.events.last() is some(event)
      and event.happening == :healed
      and event.year + 8 > grown.age() {
    return :healed
  }

  if grown.nodes.any(node => node.health == :burned) { return :burned }
  if grown.nodes.any(node => node.health is :crushed(_)) {
    return if grown.posts.all(post => grown.has_swallowed(post)) { :freed } else { :crushed }
  }

  spell = weather.spell(grown.rings.last()?.rain else 50)
  if spell == :drought { return :drought }
  if grown.lean.length() > 2.0 * tree.slight_lean { return :leaning }
  if spell == :downpour { :downpour } else { :thriving }
}
