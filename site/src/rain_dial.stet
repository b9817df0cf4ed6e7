// The rain dial, where it has stood, and the ground that it waters.
import ./rules/weather { Rain }

// `history` has where the dial stood for each ring. `moisture` is the ground's, from 0 to 1, and
// trails the setting.
pub type RainDial {
  pub setting: Rain = 50,
  pub readonly moisture: F64 = 0.5,
  history: List<Rain> = [],
}

pub fn RainDial.new() -> RainDial { RainDial {} }

pub fn RainDial.water_ground(edit self, seconds: F64) {
  @moisture += (F64(@setting) / 100.0 - @moisture) * (1.0 - (seconds * -1.2).exp())
}

pub fn RainDial.note_ring(edit self) { @history.push(@setting) }

pub fn RainDial.moisture_in(self, year: Int) -> F64 { F64(@history[year]) / 100.0 }
