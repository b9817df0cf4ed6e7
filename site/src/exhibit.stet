// The tree on the table, and the passing of its years.
import ./fate
import ./flames { Ember }
import ./hindsight { Hindsight }
import ./rain_dial { RainDial }
import ./ring_clock { RingClock }
import ./rules/core { Core }
import ./rules/plane { Point }
import ./rules/tree { Tree }
import ./rules/weather { Rain }
import ./solitude { Solitude }

pub table Pace | label: Str | years_a_second: F64 {
  paused       | "Pause"    | 0.0
  steady       | "Play"     | 1.0
  fast         | "Hurry"    | 6.0
}

// The core that's in the tray, and the exhibit's `seconds` when it was pulled.
pub data Sample { taken: Core, pulled_at: F64 }

// `tree` is always the present one, even while someone looks back. `seconds` is how long it has
// been on the table.
pub type Exhibit {
  pub readonly tree: Tree,
  pub readonly seconds: F64 = 0.0,
  pub pace: Pace = :steady,
  pub readonly clock: RingClock = RingClock(),
  pub readonly dial: RainDial = RainDial(),
  pub readonly hindsight: Hindsight = Hindsight(),
  pub readonly solitude: Solitude = Solitude(),
  pub readonly sample: Sample? = none,
  embers: List<Ember> = [],
}
  // The tree keeps its history until it's replanted. tidying.stet says when a frame does that.
  claim every method except [replant] { tree.keeps_history(old @tree, @tree) }
  claim every method except [pull_post, replant] { tree.keeps_posts(old @tree, @tree) }
  // Only a frame brings the next ring nearer.
  claim every method except [replant, step, pass_years] {
    identical(@clock.year_gone, old @clock.year_gone)
  }
  // What's on show in place of the present is always one of the tree's own earlier years.
  claim if @hindsight.past is some(then) {
    then.age() < @tree.age() and identical(then, @tree.at_age(then.age()))
  }
  // Nothing but a visitor's choice leaves the present.
  claim every method except [choose_year] {
    old @hindsight.past is not none or @hindsight.past is none
  }
  // Only a tree that has died or lived its life is on its way out.
  claim @solitude.seconds_finished == 0.0 or not @tree.is_growing()

pub fn Exhibit.new(seed: u16, age: Size) -> Exhibit {
  var exhibit = Exhibit { tree: Tree(seed) }
  for _ in 0..age { exhibit.add_ring() }
  exhibit
}

pub fn Exhibit.replant(edit self) {
  // The drawing tells a new tree from the old one by its seed.
  claim @tree.seed != old @tree.seed

  self = Exhibit { ..Exhibit(@tree.seed +% 37, 1), solitude: @solitude.for_new_tree() }
}

pub fn Exhibit.step(edit self, seconds: F64) {
  @seconds += seconds
  @dial.water_ground(seconds)
  flames.die_down(edit @embers, seconds)
  if not @is_held() {
    years = seconds * @pace.years_a_second
    if @is_looking_back() { @hindsight.replay(@tree, years) } else { @pass_years(years) }
  }

  @solitude.advance(seconds, @tree.is_growing())
}

pub fn Exhibit.notice_visitor(edit self) { @solitude.notice_visitor() }

// Fate never wounds a tree that has a wound open, so it never kills one.
fn Exhibit.meet_fate(edit self) {
  is_whole = @tree.nodes.all(node => node.is_living())
  turn = fate.turn(@tree.seed, @tree.age()) else return
  match turn {
    :fire(side) => if is_whole { @scorch(side) }
    :fence(side) => if is_whole { @press_post(side) }
    :gale(lean) => @push(lean)
    :rain(setting) => @set_rain(setting)
  }
}

fn Exhibit.pass_years(edit self, years: F64) {
  @clock.advance(years)
  while @clock.is_ring_due() and @tree.is_growing() {
    if @solitude.is_left_to_fate() { @meet_fate() }
    @add_ring()
    @clock.begin_ring()
  }
}

fn Exhibit.add_ring(edit self) {
  @dial.note_ring()
  @tree.grow(weather.rainfall(@dial.setting, @tree.seed, @tree.age()))
}

pub fn Exhibit.set_rain(edit self, setting: Rain) { @dial.setting = setting }

pub fn Exhibit.is_looking_back(self) -> Bool { @hindsight.past is not none }

pub fn Exhibit.on_show(self) -> read Tree {
  if @hindsight.past is some(then) { then } else { @tree }
}

// The number of the newest ring that's on show, counted from 0.
pub fn Exhibit.year_on_show(self) -> Int { @on_show().age() - 1 }

// An earlier year is shown as it ended, so its last ring is whole.
pub fn Exhibit.ripeness_on_show(self) -> F64 {
  if @is_looking_back() { 1.0 } else { @clock.ripeness }
}

pub fn Exhibit.moisture_on_show(self) -> F64 {
  if @is_looking_back() { @dial.moisture_in(@year_on_show()) } else { @dial.moisture }
}

// Any flames are on the present edge.
pub fn Exhibit.embers_on_show(self) -> List<Ember> {
  if @is_looking_back() { [] } else { @embers }
}

pub fn Exhibit.choose_year(edit self, year: Size) {
  claim @pace == :paused and @year_on_show() == min(year, @tree.age() - 1)
  claim @is_looking_back() == (year < @tree.age() - 1)
  claim identical(@tree, old @tree)
    and @dial.setting == old @dial.setting
    and identical(@sample, old @sample)

  @make_ready()
  @pace = :paused
  @hindsight.choose(@tree, year)
}

pub fn Exhibit.return_to_present(edit self) { @hindsight.end() }

// The years wait while a visitor is at work, so that one gesture happens in one year.
pub fn Exhibit.hold_time(edit self) {
  @make_ready()
  @clock.hold(@seconds)
}

// The newest ring is shown whole, since that's what a visitor is about to act on.
pub fn Exhibit.make_ready(edit self) {
  @notice_visitor()
  @clock.ripen()
}

pub fn Exhibit.is_held(self) -> Bool { @clock.is_held(@seconds) }

pub fn Exhibit.release_time(edit self) { @clock.release() }

pub fn Exhibit.scorch(edit self, toward: Point) {
  before = copy @tree.nodes
  @tree.scorch(toward)
  flames.light(edit @embers, before, @tree.nodes)
}

pub fn Exhibit.push(edit self, lean: Point) { @tree.push(lean) }
pub fn Exhibit.press_post(edit self, toward: Point) { @tree.press_post(toward) }
pub fn Exhibit.pull_post(edit self, post: Point) { @tree.pull_post(post) }

pub fn Exhibit.pull_core(edit self, tip: Point) {
  // It's a core of the year that's on show.
  spec bored = Core((old self).on_show(), tip)
  claim if bored.years.is_empty() {
    identical(@sample, old @sample)
  } else {
    identical(@sample?.taken, some(bored))
  }

  taken = Core(@on_show(), tip)
  if not taken.years.is_empty() { @sample = Sample { taken, pulled_at: @seconds } }
}

pub fn Exhibit.put_core_away(edit self) { @sample = none }
