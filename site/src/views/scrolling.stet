// Scrolling the list of years by finger. A browser won't do that while another finger is down, and
// once it has begun, it takes every other finger for itself. So the page does it, and
// tells a tap on a row from a scroll.
import browser
import extra/gestures

// A flick slows to about a third in this many milliseconds, and stops below this speed.
const coasting_time = 325.0
const slowest = 0.05

var fingers = gestures.Pointers.new()
var flick = gestures.Flick.new()
var was_coasting = false

// A browser scrolls by whole pixels, and a slow finger moves by less.
var unscrolled = 0.0

// A finger that was on an earlier list never lifted from it.
pub fn reset() { @fingers = gestures.Pointers.new() }

pub fn press(event: PointerEvent) {
  if event.button != 0 { return }
  @was_coasting = coast.running
  coast.stop()
  @flick = gestures.Flick.new()
  @fingers.press(event)
}

pub fn slide(event: PointerEvent) {
  motion = @fingers.move(event) else return
  if not event.touch and not event.pen { return }
  @flick.add(motion, event.time_stamp)
  move_rows(motion.dy)
}

// Returns whether it was a tap, which neither moved the list nor stopped it.
pub fn lift(event: PointerEvent) -> ignorable Bool {
  has_stayed = @fingers.lift(event)
  if @flick.speed(event.time_stamp) is some((_, down)) { coast(down) }
  has_stayed and not @was_coasting
}

// Brings the row with this id into sight, unless that would move the list under a finger.
pub fn reveal_row(id: Str) {
  if @fingers.count() > 0 { return }
  coast.stop()
  Window.scroll_into_view(id)
}

fn move_rows(down: F64) {
  rows = document.get_element_by_id("rows") else return
  wanted = @unscrolled - down
  rows.scroll_top += wanted.round()
  @unscrolled = wanted - wanted.round()
}

action coast(first_speed: F64) {
  restart if running

  var speed = first_speed, last_frame = await Window.next_frame()
  while speed.abs() > slowest {
    now = await Window.next_frame()
    slower = speed * ((last_frame - now) / coasting_time).exp()
    move_rows((speed - slower) * coasting_time)
    (speed, last_frame) = (slower, now)
  }
}
