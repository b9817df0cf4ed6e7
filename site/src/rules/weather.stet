// Rain, and how much wood it pays for.
import shading

pub type Rain = Int where 0 <= it <= 100

pub table Spell | label: Str {
  drought       | "Drought"
  dry           | "Dry"
  fair          | "Fair"
  wet           | "Wet"
  downpour      | "Downpour"
}

pub table spell(rain: Rain) -> Spell {
  0..=17  => :drought
  18..=39 => :dry
  40..=60 => :fair
  61..=82 => :wet
  else    => :downpour
}

// A number from 0 to 1 that drifts smoothly with time. Each channel drifts in its own way.
pub fn drift(channel: Int, time: F64) -> F64 {
  F64(shading.noise(shading.vec2(F32(time), F32(channel % 100_000) * 3.0)))
}

// The rain that falls in a year when the dial is at `setting`. No two years are alike, except near
// the ends of the dial, where visitors get just what they asked for.
pub fn rainfall(setting: Rain, seed: u16, age: Int) -> Rain {
  luck = drift(seed, F64(age)) + drift(Int(seed) + 1, F64(age) / 7.0) - 1.0
  leeway = F64(min(setting, 100 - setting)) * 0.64
  (F64(setting) + luck * leeway).round().to_int_clamped(0, 100)
}

// Wood is counted in whole units of the sawn face.
pub const units_per_square_mm = 100

// A year's wood, for a tree with this many millimeters of living edge. A sapling's ring is about
// 4.5 mm wide in a fair year, and an old tree's under 2.
pub fn wood_for(age: u16, rain: Rain, living_edge: u16) -> u32 {
  claim living_edge == 0 or result > 0

  fair_width = 130 + 19_200 / (60 + Int(age))
  u32(Int(living_edge) * (fair_width * (100 + 18 * rain) / 1000))
}
